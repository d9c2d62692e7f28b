// Warblers on the Cargo Deck: a puzzle of overlapping bird counts.
import widgets/dialog
import widgets/tabs
import widgets/tooltips
import ./cursor
import ./game
import ./hints
import ./keys
import ./moves
import ./rules/logbook { Logbook }
import ./views/board { Board }
import ./views/caption { Caption }
import ./views/controls { GroupingTabs, Keypad, Toolbar, Tools }
import ./views/deck { Deck }
import ./views/guide { Guide }
import ./views/hint_card { HintCard }
import ./views/landfall { Landfall }
import ./views/masthead { Masthead }
import ./views/notices { Notices }
import ./views/remarks { Remarks }
import ./views/slate_bar { SlateBar }
import ./views/slate_card { Offer, SlateCard }

// These are the only ways to regroup, and each claims that it saves nothing.
claim never uses cursor.regroup except [GroupingTabs, keys.next_grouping]

// Only these write on the sheet, so no task or tile can do so in answer to a regrouping.
claim never uses game.save except [keys.press, Keypad, Tools, HintCard, SlateBar, SlateCard]

// They all do so by one of the moves, so that the claims about those leave no way round.
claim never uses game.save except [moves.take_step, moves.undo, moves.redo]

// The slate never writes or erases in a box, and only enters a count by the button that offers it.
claim never uses moves.write except [keys.press, Keypad]
claim never uses moves.erase except [keys.press, Keypad, HintCard]
claim never uses moves.enter except [HintCard, Offer]

// A hint only goes on when the player asks.
claim never uses hints.ask except [keys.press, Tools, HintCard]
claim never uses hints.accept except [HintCard]

// Last blanks are only filled when the player asks.
claim never uses moves.fill_last_blanks except [keys.press, Keypad]

// Nothing goes around `save`, except to note which voyage is open.
claim never uses Storage.set except [game.save, game.open, game.move_bookmark]
claim never uses Logbook.keep except [game.save]

// Only this tab's own controls choose a voyage, so a reload or news from another tab never does.
claim never uses game.open except [Masthead, Landfall]
claim never uses Logbook.open except [game.open]

// A sheet is only cleared once the player has agreed.
claim before moves.clear(_) { dialog.confirm returned true }

view Page() {
  <div class="page" on.keydown={keys.press(event)}>
    <Notices/>
    <Masthead/>
    <Deck/>
    <main>
      <Toolbar/>
      <tabs.Panel id="grouping"><Board/></tabs.Panel>
      <div class="desk"><Caption/><Keypad/><SlateBar/></div>
      <div class="panels">
        if game.is_solved {
          <Landfall/>
        } else if hints.current is some(hint) {
          <HintCard hint={hint}/>
        } else {
          <Guide/>
        }
        <Remarks/>
        <SlateCard/>
      </div>
    </main>
    <dialog.ConfirmDialog/>
    <tooltips.Tooltips/>
  </div>
}
