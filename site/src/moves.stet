// Every way that the player changes the sheet.
//
// A finished table is refused three times, each by a newer sheet and for its own reason:
// - `can_write` goes by the sheet on show, so that a key does nothing while the keypad is disabled.
// - `game.if_unfinished` first catches up with other tabs, so that a refused move leaves no step of
//   Undo and no message.
// - `Logbook.keep` goes by the sheet that's being saved over. It's the one that's proved, and it
//   holds even if a move forgets the other two.
import ./cursor
import ./game
import ./history
import ./moving_on { lasting }
import ./rules/last_blanks { with_last_blanks }
import ./rules/sheet { Change, Jotting, Sheet, figure_after }
import ./rules/slate { Side, refusal_of, total_at }
import ./rules/table { Cell, Group }
import ./rules/tally { Count }
import ./rules/working { Sign, Term }

// Whether Notes is on, so that a digit is written as a note, in place of an entry.
pub var is_noting = false

// The figure that's being typed on the selected total. The next digit joins it, unless the player
// has picked anything or the sheet has changed.
live typed = lasting<Jotting, (Int, Int)>((cursor.picks, game.revision))

pub fn toggle_notes() { @is_noting = not @is_noting }

// The crew's tallies can't be written over, and nor can a finished table.
pub fn can_write(group: Group) -> Bool {
  not game.is_solved and game.puzzle.total_of(group) is none
}

pub fn write(group: Group, digit: Count) {
  if not can_write(group) { return }
  cell = group.cell() else return jot(group, digit)
  play(if @is_noting { :note(cell, digit) } else { :enter(cell, digit) })
}

fn jot(group: Group, digit: Count) {
  game.if_unfinished(() => {
    figure = figure_after(@typed.value, digit, group)
    take_step(:jot(group, figure))
    @typed.set(figure)
  })
}

pub fn enter(cell: Cell, count: Count) { play(:enter(cell, count)) }

pub fn erase(group: Group) {
  if can_write(group) { play(:erase(group)) }
}

// Returns how many boxes were filled, or none if the table was already finished.
pub fn fill_last_blanks() -> Int? {
  var boxes: Int? = none
  game.if_unfinished(() => {
    (seen, filled) = (copy game.sheet, with_last_blanks(game.puzzle, game.sheet))
    boxes = filled.entries.size - seen.entries.size
    take_step(:replace(seen, filled))
  })

  boxes
}

// Puts the pressed comparison, or else the selected total, into a sum. It fails with a Refusal if
// that can't go in.
pub fn put_on_slate(side: Side, sign: Sign) {
  game.if_unfinished(() => {
    term = Term { sign, tally: cursor.pressed else total_at(cursor.group, game.puzzle.tallies) }
    if refusal_of(term, game.sheet.slate.sum(side)) is some(refusal) { fail refusal }
    take_step(:on_slate(:put(side, term)))
  })
}

pub fn remove_line(side: Side, at: Size, seen: Term) { play(:on_slate(:remove(side, at, seen))) }

pub fn wipe_slate() { play(:on_slate(:wipe(game.sheet.slate))) }

// These three can reopen a finished table, since they only replace a sheet that the player has
// seen.
pub fn clear(seen: Sheet) {
  game.catch_up()
  take_step(:replace(seen, Sheet()))
}

pub fn undo() {
  if history.step_back(game.sheet) is some(earlier) { game.save(:replace(game.sheet, earlier)) }
}

pub fn redo() {
  if history.step_forward(game.sheet) is some(later) { game.save(:replace(game.sheet, later)) }
}

fn play(change: Change) { game.if_unfinished(() => take_step(change)) }

// Saves a change as one step of Undo, unless it makes no difference.
fn take_step(change: Change) {
  if game.sheet.after(change) == game.sheet { return }
  history.record(game.sheet)
  game.save(change)
}
