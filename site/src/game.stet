// The puzzle that's being played, and what the player has written on it.
import storage
import extra/undo
import ./rules/logbook { Logbook }
import ./rules/progress
import ./rules/sheet { Change, Sheet }
import ./rules/table { Cell, Group }
import ./rules/tally { Count }
import ./rules/voyage { Route, Voyage, VoyageNumber }

// After another tab has written, an Undo here would erase its work.
live logbook = storage.slot("warblers", Logbook(), on.outside_change: @history.clear())

pub var history = undo.History<Sheet>.new()

// Whether a digit is written as a note, in place of an entry.
pub var is_pencil = false

pub live voyage = @logbook.value.voyage()
pub live sheet = @logbook.value.sheet_of(@voyage)
pub live puzzle = @voyage.puzzle()
pub live known = progress.settled_counts(@puzzle, @sheet)
pub live is_solved = progress.is_solved(@puzzle, @known)

pub fn take_route(route: Route) { open(@logbook.value.latest_on(route)) }

pub fn sail_to(number: VoyageNumber) { open(Voyage { ..@voyage, number }) }

fn open(chosen: Voyage) {
  if chosen == @voyage { return }
  @logbook.change(it => it.open(chosen))
  @history.clear()
}

// The crew's tallies can't be written over, and nor can a finished table.
pub fn can_write(group: Group) -> Bool { not @is_solved and @puzzle.total_of(group) is none }

pub fn toggle_pencil() { @is_pencil = not @is_pencil }

pub fn write(group: Group, digit: Count) {
  if not can_write(group) { return }
  cell = group.cell() else return apply(:jot(group, digit))
  apply(if @is_pencil { :note(cell, digit) } else { :enter(cell, digit) })
}

pub fn enter(cell: Cell, count: Count) { apply(:enter(cell, count)) }

pub fn erase(group: Group) {
  if can_write(group) { apply(:erase(group)) }
}

pub fn start_over() { apply(:replace(@sheet, Sheet())) }

pub fn step_back() {
  var earlier = copy @sheet
  if @history.undo(edit earlier) { save(:replace(@sheet, earlier)) }
}

pub fn step_forward() {
  var later = copy @sheet
  if @history.redo(edit later) { save(:replace(@sheet, later)) }
}

// A change that makes no difference isn't a step to undo.
fn apply(change: Change) {
  if @sheet.after(change) == @sheet { return }
  @history.record(copy @sheet)
  save(change)
}

// The change is made to the newest saved sheet, which this tab may not have heard of yet.
fn save(change: Change) {
  current = @voyage
  @logbook.change(it => it.keep(current, change))
}
