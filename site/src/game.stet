// The puzzle that's being played, and what the player has written on it.
import extra/undo
import ./rules/progress
import ./rules/sheet { Sheet }
import ./rules/table { Cell, Group }
import ./rules/tally { Count }
import ./rules/voyage { Voyage }

type Change = enter(Cell, Count) | note(Cell, Count) | jot(Group, Count) | erase(Group) | clear

pub var sheet = Sheet()
pub var history = undo.History<Sheet>.new()

// Whether a digit is written as a note, in place of an entry.
pub var is_pencil = false

pub live voyage = Voyage { route: :harbor, number: 1 }
pub live puzzle = @voyage.puzzle()
pub live known = progress.settled_counts(@puzzle, @sheet)
pub live is_solved = progress.is_solved(@puzzle, @known)

// The crew's tallies can't be written over, and nor can a finished table.
pub fn can_write(group: Group) -> Bool { not @is_solved and @puzzle.total_of(group) is none }

pub fn toggle_pencil() { @is_pencil = not @is_pencil }

pub fn write(group: Group, digit: Count) {
  if not can_write(group) { return }
  cell = group.cell() else return apply(:jot(group, digit))
  apply(if @is_pencil { :note(cell, digit) } else { :enter(cell, digit) })
}

pub fn erase(group: Group) {
  if can_write(group) { apply(:erase(group)) }
}

pub fn start_over() { apply(:clear) }

pub fn step_back() { @history.undo(edit @sheet) }

pub fn step_forward() { @history.redo(edit @sheet) }

// A change that makes no difference isn't a step to undo.
fn apply(change: Change) {
  var next = copy @sheet
  match change {
    :enter(cell, count) => next.enter(cell, count)
    :note(cell, count) => next.note(cell, count)
    :jot(group, digit) => next.jot(group, digit)
    :erase(group) => next.erase(group)
    :clear => next = Sheet()
  }

  if next == @sheet { return }
  @history.record(copy @sheet)
  @sheet = next
}
