# Reviews

The ticket "Do what I typed, and let me see the puzzle" has since mended both bugs of the second look, and bugs 1 and 2 of the first. It also settled the questions about the keys after a voyage's number, a note on an entry, a last blank that Fill passes over, and a double click on Hint. The other points stand.

## 2027-01-09, a second look at the same code (3532176)

Two small bugs were found, both for players who enlarge the page or use high contrast. No figure was wrong, and no saved work was lost. The code hasn't changed, so the three bugs of the review below are still open.

### What was tried

All of it was on the released page, in Chromium, and was chosen where the review below didn't look. Touch, window sizes, high contrast and keyboard layouts were emulated.

- 240 voyages, from all four routes, were each finished by hints, undone, and then played at random. About 8,900 hints' workings were read off the page and added up again. Each was true, settled its count, and used no more tallies than its route allows.
- After each of about 29,000 steps, with wrong entries among them, the page matched a separate model in the slate's lines, letters, feet, limits and warning, the totals' corners, the comparisons' marks, "2 tallies don't match", the thumbnails and the birds on deck. So did the totals at each voyage's end.
- Short windows, phones on their side, dark mode and high contrast.
- The Tab order, keys after the focused button has gone, the number pad, and keys from other layouts.
- Undo's 1,000 steps, a save from before the slate, a tab that was frozen while another wrote, and a save with 998 Gale sheets, where a key took 60 to 170 ms.

### Bugs, worst first

Each starts in a fresh browser, on Harbor 1.

1. **In a short window, the keypad and the slate's bar cover the grids, however you scroll.**
   - Input: a window of 320 by 225, which is 1280 by 900 zoomed to 400%. Scroll from top to bottom.
   - Right: the grids can be scrolled into view, since the puzzle can't be played without them.
   - Seen: no box, total, grouping tab or toolbar button shows at any scroll position. At 320 by 256, the grids show through a strip of 17 px, and the arrow keys leave the selected box hidden. On a small phone on its side (568 by 270, with touch), the strip is 44 px, which is one row without its headings.

2. **In high contrast, a pressed comparison can't be read.**
   - Input: with forced colors on, as in a Windows contrast theme, press "More yellow warblers than redstarts in the rigging over all days."
   - Right: it stays readable, as it was before the press. It's the clue that the player has just picked to work on.
   - Seen: its words turn black on near black (#000 on #121b25) in a dark theme, and white on cream (#fff on #f3ecdc) in a light one.

### For the owner to decide

- **Should the keys go back to the grids once a voyage's number is entered?** Type 7 in Voyage, and press Enter. A box is outlined, and the caption says "Type a digit". Type 3, and click a box: the 3 went into the number, so you're on Harbor 73.
- **Should a note wipe out its box's entry?** Enter 3, turn Notes on, and press 2 twice. The box is blank, and only Undo brings the 3 back. The code means to do that, but neither README.md nor the guide says so.
- **Should a screen reader be told of notes and jottings?** With notes 2 and 3, a box's name and description are those of an empty one. With 7 jotted, a total's description and the caption still just say "This total is missing. You can jot your own figure here." That was read from Chromium's accessibility tree, and not heard.
- **Should a finished table keep showing a wrong jotting?** Jot 9 on Birds on the crane on Monday, and finish. The tile says 9 under "Every tally matches", its caption says 7, and Erase does nothing. README.md says that nothing checks a jotting.
- **Should missing totals look different from blank boxes in high contrast?** They look the same there, though the guide calls them "the faint tiles".
- **Should the keys work on a keyboard that isn't Latin?** The F key does nothing on a Russian layout, and nor does a Persian digit in a box, though the voyage's number is written to take any keyboard's digits. The keypad's buttons are the way round.

## 2027-01-09, after Fill (ea2776c)

Three small bugs were found, all in the controls or the layout. No puzzle, hint, limit or Fill was wrong.

### What was tried

All of it was on the released page, in Chromium.

- All 3,996 voyages were read off the page, and given to a separate solver that allows counts up to 200. Each has just one answer. The slowest took under a quarter of a second to open.
- 343 voyages, from all four routes, were played to the end at random, with wrong entries, regrouping and the slate. About 3,400 presses of Fill, with Undo and Redo, matched a separate model. About 4,400 hints, and the slate's feet, limits and offers while the entries were right, agreed with the solver.
- Held keys, double clicks, Caps Lock, odd voyage numbers, changing an earlier entry or jotting, and Start over and Undo.
- Two tabs, coming back to a page that another tab had changed, a save cut short, full or blocked storage, and killing the browser.
- Windows from 320 to 1920 wide, by mouse and by touch.

### Bugs, worst first

Each starts in a fresh browser.

1. **Typing over a one-digit jotting saves a different figure.**
   - Input: on Harbor 1, select the missing total Birds on the crane on Monday, and type 9. Reload, select it again, and type 1 and 2. Going to another box and back, in place of the reload, does the same.
   - Right: 12. README.md says that you can jot a figure of your own up to 99, and typing over a count replaces it.
   - Seen: 2, with no warning. Typing 12 again gives 2 again, and 10 typed over 9 gives 0. Erasing first works.

2. **A double click on "Show the working" enters the answer, and closes the working unread.**
   - Input: on Harbor 1 at 1280 by 800, press Hint, and double-click "Show the working", with 120 ms between the clicks. Gale 1, 1024 by 768, and a double tap at 390 by 800 do the same.
   - Right: the working shows, and the sheet stays as it was. The player only asked to see it, and had no time to see the "Enter 3" that took the button's place.
   - Seen: Yellow warblers in the rigging on Monday is entered as 3, and the hint is gone. Undo takes the 3 back, but not the hint. At 1920 by 1080 the same double click just shows the working.

3. **On a touch screen, the Fill ticket's case 6 hides a row of Tuesday's grid.**
   - Input: with a touch screen (`add_touch_screen()`) at 390 by 800, open Gale 1, tap "Ceruleans aboard on Tuesday", and tap Add.
   - Right: "a is 3" and "Enter 3" are in view with Tuesday's grid, as the ticket asks for a phone.
   - Seen: the caption and keypad cover the grid's last 44 px, which is the whole row of the lookout's totals, 9 and 12. Scrolling 50 px shows it. With a mouse the grid fits, and that's how the page's test tries it.

### For the owner to decide

- **Should a crash lose recent work?** On Harbor 1, F was pressed three times, 8 s apart, and the browser was killed 10 s after the last. When it was opened again, only the first press was there. The page gave no warning.
- **Should one damaged save blank every voyage, even in a tab that still has them?** With work on Harbor 1 and Gale 1 in tab A, the save's last five characters were cut off. A new tab B got the notice, and entered a count. A's sheet then went blank, with no notice in A. The damaged text is kept, but the page has no way to get anything back from it.
- **Should a cleared sheet be gone after one look at another voyage?** After Start over, Next voyage and Previous voyage, Undo has nothing. README.md allows that.
- **Should Fill say why it passes over a last blank?** On Harbor 1, enter 6 for Redstarts on the crane on Monday, and press F twice. It says "Nothing to fill.", though Redstarts aboard on Monday has just one blank, for which it leaves −1. README.md allows that, and the ticket doesn't say.
- **Should a hint blame a count that Fill copied, before the slip that led to it?** On Harbor 1, enter 1 for Redstarts on the crane on Monday, and press F and H. The hint blames Fill's 4 on the cargo, and not the 1. After "Erase it", F puts the 4 back.
- **Should a double click on Hint show the working?** At 1920 by 1080 it does, and so gives the count away. A held H was mended for the same slip.

Two tabs that saved within 5 ms of each other often lost a change, even on different voyages. None was lost at 20 ms, so a player is unlikely to meet that.
