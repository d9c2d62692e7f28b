// What the player has written. It's filed under the birds that it's about, and never under a
// position, so no regrouping can change it.
import json { Json }
import ./table { Cell, Group }
import ./tally { Count }

// A working figure, in the place of a total that was withheld.
pub type Jotting = Int where 0 <= it <= 99

pub type Sheet {
  pub readonly entries: Map<Cell, Count> = Map(),
  pub readonly notes: Map<Cell, List<Count>> = Map(),
  pub readonly jottings: Map<Group, Jotting> = Map(),
}

pub Sheet is Json

pub fn Sheet.new() -> Sheet { Sheet {} }

pub fn Sheet.notes_on(self, cell: Cell) -> List<Count> { @notes.get(cell) else [] }

// The cell's notes stay under the entry, and come back if it's erased.
pub fn Sheet.enter(edit self, cell: Cell, count: Count) {
  claim @entries.get(cell) == count
  claim every other: Cell {
    other == cell or @entries.get(other) == (old @entries).get(other)
  }

  claim identical(self, Sheet { ..old self, entries: @entries })

  @entries[cell] = count
}

// Adds a note, or takes it away. Noting on an entry reopens it, with that note showing.
pub fn Sheet.note(edit self, cell: Cell, count: Count) {
  was_entered = @entries.swap_remove(cell) is not none
  was_noted = @notes_on(cell).has(count)
  var notes = @notes_on(cell).filter(other => other != count)
  if was_entered or not was_noted { notes.push(count) }
  if notes.is_empty() { _ = @notes.swap_remove(cell) } else { @notes[cell] = notes.sorted() }
}

// A second digit goes after the first, and a third starts a new figure.
pub fn Sheet.jot(edit self, group: Group, digit: Count) {
  before = @jottings.get(group) else 0
  @jottings[group] = if before <= 9 { before * 10 + digit } else { digit }
}

// Erases what shows, which for a cell is its entry before its notes.
pub fn Sheet.erase(edit self, group: Group) {
  if group.cell() is some(cell) {
    if @entries.swap_remove(cell) is none { _ = @notes.swap_remove(cell) }
  } else {
    _ = @jottings.swap_remove(group)
  }
}
