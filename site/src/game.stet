// The puzzle that's being played, and what the player has written on it.
import storage
import extra/undo
import ./rules/last_blanks { with_last_blanks }
import ./rules/logbook { Logbook }
import ./rules/progress
import ./rules/sheet { Change, Jotting, Sheet, figure_after }
import ./rules/slate { SlateChange }
import ./rules/table { Cell, Group }
import ./rules/tally { Count }
import ./rules/voyage { Route, Voyage, VoyageNumber }

live logbook = storage.slot("warblers", Logbook(), on.outside_change: hear_other_tab())

// A tab that read the logbook before it was damaged still has it, and so has lost nothing.
pub live has_lost_save = @logbook.is_unreadable and @logbook.found is none

// The logbook is shared by every tab, but this is one tab's own, and outlasts a reload.
live bookmark = storage.slot("voyage", Logbook().voyage(), area: :session, shows_notice: false)

pub var voyage = @bookmark.found else @logbook.value.voyage()

pub var history = undo.History<Sheet>.new()

// Whether a digit is written as a note, in place of an entry.
pub var is_pencil = false

// The figure that's being typed on the selected total, which the next digit joins.
var typed: Jotting? = none

pub live sheet = @logbook.value.sheet_of(@voyage)
pub live puzzle = @voyage.puzzle()
pub live known = progress.settled_counts(@puzzle, @sheet)
pub live is_solved = progress.is_solved(@puzzle, @known)

// The sheet as this tab last left it, by which to tell whether another tab has changed it.
var last_sheet = copy @sheet

// This also marks the voyage that a new tab starts on, though it wasn't chosen there.
task move_bookmark {
  restart on @voyage

  @bookmark.set(@voyage)
}

fn hear_other_tab() {
  if @sheet != @last_sheet { take_up_sheet() }
}

// Undo was about the sheet that this one replaces, and would erase the work on this one.
fn take_up_sheet() {
  @last_sheet = copy @sheet
  @history.clear()
  end_figure()
}

// Takes in whatever another tab has saved that this one hasn't heard of yet.
pub fn catch_up() { @logbook.read_again() }

pub fn take_route(route: Route) {
  if route == @voyage.route { return }

  catch_up()
  open(@logbook.value.latest_on(route))
}

pub fn sail_to(number: VoyageNumber) { open(Voyage { ..@voyage, number }) }

fn open(chosen: Voyage) {
  end_figure()
  if chosen == @voyage { return }
  @logbook.change(it => it.open(chosen))
  @voyage = chosen
  take_up_sheet()
}

// The crew's tallies can't be written over, and nor can a finished table.
pub fn can_write(group: Group) -> Bool { not @is_solved and @puzzle.total_of(group) is none }

pub fn toggle_pencil() { @is_pencil = not @is_pencil }

pub fn write(group: Group, digit: Count) {
  if not can_write(group) { return }
  cell = group.cell() else return jot(group, digit)
  apply(if @is_pencil { :note(cell, digit) } else { :enter(cell, digit) })
}

fn jot(group: Group, digit: Count) {
  // Another tab may have changed the sheet since the last digit.
  catch_up()
  figure = figure_after(@typed, digit, group)
  apply(:jot(group, figure))
  @typed = figure
}

// After any pick, or any change to the sheet, the next digit starts a new figure.
pub fn end_figure() { @typed = none }

pub fn enter(cell: Cell, count: Count) { apply(:enter(cell, count)) }

pub fn erase(group: Group) {
  if can_write(group) { apply(:erase(group)) }
}

// It's one change, and so one step of Undo. Returns how many boxes were filled.
pub fn fill_last_blanks() -> Int {
  (seen, filled) = (copy @sheet, with_last_blanks(@puzzle, @sheet))
  apply(:replace(seen, filled))
  filled.entries.size - seen.entries.size
}

pub fn change_slate(change: SlateChange) { apply(:on_slate(change)) }

pub fn clear(seen: Sheet) { apply(:replace(seen, Sheet())) }

pub fn step_back() {
  var earlier = copy @sheet
  if @history.undo(edit earlier) { save(:replace(@sheet, earlier)) }
}

pub fn step_forward() {
  var later = copy @sheet
  if @history.redo(edit later) { save(:replace(@sheet, later)) }
}

// A change that's refused, or makes no difference, isn't a step to undo.
fn apply(change: Change) {
  // Another tab may just have finished the table.
  catch_up()
  if not progress.is_allowed(change, @puzzle, @sheet) or @sheet.after(change) == @sheet { return }
  @history.record(copy @sheet)
  save(change)
}

// The change is made to the newest saved sheet, which this tab may not have heard of yet.
fn save(change: Change) {
  (current, its_puzzle) = (@voyage, @puzzle)
  @logbook.change(it => it.keep(current, its_puzzle, change))
  @last_sheet = copy @sheet
  end_figure()
}
