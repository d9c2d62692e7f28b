# Reviews

## 2027-01-09, after Fill (ea2776c)

Three small bugs were found, all in the controls or the layout. No puzzle, hint, limit or Fill was wrong.

### What was tried

All of it was on the released page, in Chromium.

- All 3,996 voyages were read off the page, and given to a separate solver that allows counts up to 200. Each has just one answer. The slowest took under a quarter of a second to open.
- 343 voyages, from all four routes, were played to the end at random, with wrong entries, regrouping and the slate. About 3,400 presses of Fill, with Undo and Redo, matched a separate model. About 4,400 hints, and the slate's feet, limits and offers while the entries were right, agreed with the solver.
- Held keys, double clicks, Caps Lock, odd voyage numbers, changing an earlier entry or jotting, and Start over and Undo.
- Two tabs, coming back to a page that another tab had changed, a save cut short, full or blocked storage, and killing the browser.
- Windows from 320 to 1920 wide, by mouse and by touch.

### Bugs, worst first

Each starts in a fresh browser.

1. **Typing over a one-digit jotting saves a different figure.**
   - Input: on Harbor 1, select the missing total Birds on the crane on Monday, and type 9. Reload, select it again, and type 1 and 2. Going to another box and back, in place of the reload, does the same.
   - Right: 12. README.md says that you can jot a figure of your own up to 99, and typing over a count replaces it.
   - Seen: 2, with no warning. Typing 12 again gives 2 again, and 10 typed over 9 gives 0. Erasing first works.

2. **A double click on "Show the working" enters the answer, and closes the working unread.**
   - Input: on Harbor 1 at 1280 by 800, press Hint, and double-click "Show the working", with 120 ms between the clicks. Gale 1, 1024 by 768, and a double tap at 390 by 800 do the same.
   - Right: the working shows, and the sheet stays as it was. The player only asked to see it, and had no time to see the "Enter 3" that took the button's place.
   - Seen: Yellow warblers in the rigging on Monday is entered as 3, and the hint is gone. Undo takes the 3 back, but not the hint. At 1920 by 1080 the same double click just shows the working.

3. **On a touch screen, the Fill ticket's case 6 hides a row of Tuesday's grid.**
   - Input: with a touch screen (`add_touch_screen()`) at 390 by 800, open Gale 1, tap "Ceruleans aboard on Tuesday", and tap Add.
   - Right: "a is 3" and "Enter 3" are in view with Tuesday's grid, as the ticket asks for a phone.
   - Seen: the caption and keypad cover the grid's last 44 px, which is the whole row of the lookout's totals, 9 and 12. Scrolling 50 px shows it. With a mouse the grid fits, and that's how the page's test tries it.

### For the owner to decide

- **Should a crash lose recent work?** On Harbor 1, F was pressed three times, 8 s apart, and the browser was killed 10 s after the last. When it was opened again, only the first press was there. The page gave no warning.
- **Should one damaged save blank every voyage, even in a tab that still has them?** With work on Harbor 1 and Gale 1 in tab A, the save's last five characters were cut off. A new tab B got the notice, and entered a count. A's sheet then went blank, with no notice in A. The damaged text is kept, but the page has no way to get anything back from it.
- **Should a cleared sheet be gone after one look at another voyage?** After Start over, Next voyage and Previous voyage, Undo has nothing. README.md allows that.
- **Should Fill say why it passes over a last blank?** On Harbor 1, enter 6 for Redstarts on the crane on Monday, and press F twice. It says "Nothing to fill.", though Redstarts aboard on Monday has just one blank, for which it leaves −1. README.md allows that, and the ticket doesn't say.
- **Should a hint blame a count that Fill copied, before the slip that led to it?** On Harbor 1, enter 1 for Redstarts on the crane on Monday, and press F and H. The hint blames Fill's 4 on the cargo, and not the 1. After "Erase it", F puts the 4 back.
- **Should a double click on Hint show the working?** At 1920 by 1080 it does, and so gives the count away. A held H was mended for the same slip.

Two tabs that saved within 5 ms of each other often lost a change, even on different voyages. None was lost at 20 ms, so a player is unlikely to meet that.
