// What the player has written. It's filed under the birds that it's about, and never under a
// position, so no regrouping can change it.
import json { Json }
import ./slate { Slate, SlateChange }
import ./table { Cell, Group }
import ./tally { Count }

// A working figure, in the place of a missing total.
pub type Jotting = Int where 0 <= it <= 199

pub type Sheet {
  pub readonly entries: Map<Cell, Count> = Map(),
  pub readonly notes: Map<Cell, List<Count>> = Map(),
  pub readonly jottings: Map<Group, Jotting> = Map(),
  pub readonly slate: Slate = Slate {},
}

pub Sheet is Json

pub fn Sheet.new() -> Sheet { Sheet {} }

pub fn Sheet.notes_on(self, cell: Cell) -> List<Count> { @notes.get(cell) else [] }

// Every other spot has the entry, the notes and the jotting that it had before, and the slate has
// the same sums.
pub spec fn Sheet.differs_only_at(self, spot: Group, before: Sheet) -> Bool {
  @slate == before.slate
    and (every cell: Cell {
      cell.group() == spot
        or (@entries.get(cell) == before.entries.get(cell)
          and @notes_on(cell) == before.notes_on(cell))
    })
    and every group: Group {
      group == spot or @jottings.get(group) == before.jottings.get(group)
    }
}

// The cell's notes stay under the entry, and come back if it's erased.
pub fn Sheet.enter(edit self, cell: Cell, count: Count) {
  claim @entries.get(cell) == count
  claim every other: Cell {
    other == cell or @entries.get(other) == (old @entries).get(other)
  }

  claim identical(self, Sheet { ..old self, entries: @entries })

  @entries[cell] = count
}

// Adds a note, or takes it away. Noting on an entry reopens it, with that note showing.
pub fn Sheet.note(edit self, cell: Cell, count: Count) {
  claim @entries.get(cell) is none
  claim @notes_on(cell).has(count)
    == ((old @entries).has(cell) or not (old self).notes_on(cell).has(count))
  claim every other: Count {
    other == count or @notes_on(cell).has(other) == (old self).notes_on(cell).has(other)
  }

  claim @differs_only_at(cell.group(), old self)

  was_entered = @entries.swap_remove(cell) is not none
  was_noted = @notes_on(cell).has(count)
  var notes = @notes_on(cell).filter(other => other != count)
  if was_entered or not was_noted { notes.push(count) }
  if notes.is_empty() { _ = @notes.swap_remove(cell) } else { @notes[cell] = notes.sorted() }
}

// Only the grand total ever passes 99.
fn largest_jotting(group: Group) -> Jotting {
  if group == Group {} { 199 } else { 99 }
}

// A digit goes on the end of the figure that's being typed, if there is one, or starts a new one
// if that would be too large. It isn't given the sheet, so an old jotting can play no part.
pub fn figure_after(typed: Jotting?, digit: Count, group: Group) -> Jotting {
  spec earlier = typed else 0
  claim result % 10 == digit
    and result / 10
      == if earlier < 10 or (earlier < 20 and group == Group {}) { earlier } else { 0 }

  longer = 10 * (typed else 0) + digit
  if longer <= largest_jotting(group) { longer } else { digit }
}

pub fn Sheet.jot(edit self, group: Group, figure: Jotting) {
  claim @jottings.get(group) == figure
  claim identical(self, Sheet { ..old self, jottings: @jottings })
  claim every other: Group {
    other == group or @jottings.get(other) == (old @jottings).get(other)
  }

  @jottings[group] = figure
}

// Erases what shows, which for a cell is its entry before its notes.
pub fn Sheet.erase(edit self, group: Group) {
  claim match group.cell() {
    some(cell) => not @entries.has(cell)
      and @notes_on(cell) == if (old @entries).has(cell) { (old self).notes_on(cell) } else { [] }
    none => not @jottings.has(group)
  }

  claim @differs_only_at(group, old self)

  if group.cell() is some(cell) {
    if @entries.swap_remove(cell) is none { _ = @notes.swap_remove(cell) }
  } else {
    _ = @jottings.swap_remove(group)
  }
}

// Undo, Redo, Start over and Fill replace the whole sheet, so they say which one they had seen.
pub type Change =
  | enter(Cell, Count)
  | note(Cell, Count)
  | jot(Group, Jotting)
  | erase(Group)
  | on_slate(SlateChange)
  | replace(seen: Sheet, next: Sheet)

pub fn Sheet.after(self, change: Change) -> Sheet {
  // Whatever else is on the sheet stays, unless the player has seen it all.
  claim match change {
    :enter(cell, _) | :note(cell, _) => result.differs_only_at(cell.group(), self)
    :jot(group, _) | :erase(group) => result.differs_only_at(group, self)
    :on_slate(work) => identical(result, Sheet { ..self, slate: @slate.after(work) })
    :replace(seen, next) => identical(result, if self == seen { next } else { self })
  }

  // An entry leaves even its own box's notes alone.
  claim if change is :enter(cell, count) {
    result.entries.get(cell) == count
      and identical(result, Sheet { ..self, entries: result.entries })
  }

  // A jotting is just the figure that was typed, whatever was there before.
  claim if change is :jot(group, figure) { result.jottings.get(group) == figure }

  var sheet = copy self
  match change {
    :enter(cell, count) => sheet.enter(cell, count)
    :note(cell, count) => sheet.note(cell, count)
    :jot(group, figure) => sheet.jot(group, figure)
    :erase(group) => sheet.erase(group)
    :on_slate(work) => sheet.slate = @slate.after(work)
    :replace(seen, next) => if self == seen { sheet = next }
  }

  sheet
}
