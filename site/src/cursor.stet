// How the table is grouped, and which spot of it is selected. The cursor is a group and not a
// position, so it stays with its birds when the grids are rearranged.
import extra/data_table/cells
import ./game
import ./rules/layout { Grouping, Position }
import ./rules/table { Group }

pub var grouping = Grouping.day

// The tiles fly in from where this grouping had them.
pub var last_grouping = Grouping.day

var selected: Group? = none

pub live group = if @selected is some(selected) and game.puzzle.shape.has(selected) {
  selected
} else {
  game.puzzle.cells[0].group()
}

pub fn regroup(chosen: Grouping) {
  if chosen != @grouping { (@last_grouping, @grouping) = (@grouping, chosen) }
}

pub fn select(chosen: Group) { @selected = chosen }

// The keys treat the grids as one wide sheet, side by side.
pub fn move(step: cells.Move) {
  shape = game.puzzle.shape
  (at, last) = (@grouping.position_of(shape, @group), @grouping.last(shape))
  width = last.column + 1
  from = cells.Cell { line: at.row, column: at.grid * width + at.column }
  to = from.after(
    step,
    cells.Cell { line: last.row, column: last.grid * width + last.column },
    last.row,
  )
  next = Position { grid: to.column / width, row: to.line, column: to.column % width }
  select(@grouping.group_at(shape, next))
  focus()
}

pub fn focus() { Window.focus(id_of(@group)) }

pub fn id_of(spot: Group) -> HtmlName {
  at = Grouping.day.position_of(game.puzzle.shape, spot)
  "spot-{at.grid}-{at.row}-{at.column}"
}
