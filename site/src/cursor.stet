// How the table is grouped, and which spot of it is selected. The cursor is a group and not a
// position, so it stays with its birds when the grids are rearranged.
import extra/data_table/cells
import ./game
import ./rules/layout { Grouping, Position }
import ./rules/sheet { Sheet }
import ./rules/table { Group }
import ./rules/tally { Tally }
import ./rules/voyage { Voyage }

pub var grouping = Grouping.day

// The tiles fly in from where this grouping had them.
pub var last_grouping = Grouping.day

var selected: Group? = none

// The comparison that's been pressed, which Add and Subtract take in place of the selected spot.
pub var pressed: Tally? = none

// How many times the player has picked a spot or a comparison, even the same one again.
pub var picks = 0

pub live group = if @selected is some(selected) and game.puzzle.shape.has(selected) {
  selected
} else {
  first_blank()
}

// What the player is looking at. A message about it goes once it changes.
pub data Scene { voyage: Voyage, sheet: Sheet, spot: Group, pressed: Tally? }

pub live scene = Scene { voyage: game.voyage, sheet: game.sheet, spot: @group, pressed: @pressed }

fn first_blank() -> Group {
  groups = game.puzzle.cells.map(cell => cell.group())
  groups.first_where(spot => game.puzzle.total_of(spot) is none) else groups[0]
}

task start_afresh {
  restart on game.voyage

  (@selected, @pressed) = (none, none)
  @last_grouping = @grouping
  bring_focus()
}

pub fn regroup(chosen: Grouping) {
  // The player's sheet is only ever changed by saving it.
  claim never uses Storage

  if chosen != @grouping { (@last_grouping, @grouping) = (@grouping, chosen) }
}

pub fn select(chosen: Group) {
  @selected = chosen
  pick(none)
  bring_focus()
}

// A spot that kept the focus would still look selected. Any other control may keep it.
fn bring_focus() {
  if Window.find(".spot", "id").any(((_, has_focus)) => has_focus) { focus() }
}

pub fn toggle_pressed(tally: Tally) {
  pick(if @pressed == tally { none } else { tally })
}

fn pick(comparison: Tally?) {
  @pressed = comparison
  @picks += 1
}

// The keys treat the grids as one wide sheet, side by side.
pub fn move(step: cells.Move) {
  shape = game.puzzle.shape
  (at, last) = (@grouping.position_of(shape, @group), @grouping.last(shape))
  width = last.column + 1
  from = cells.Cell { line: at.row, column: at.grid * width + at.column }
  to = from.after(
    step,
    cells.Cell { line: last.row, column: last.grid * width + last.column },
    last.row,
  )
  next = Position { grid: to.column / width, row: to.line, column: to.column % width }
  select(@grouping.group_at(shape, next))
  focus()

  // At an edge the spot may already have the focus, which then scrolls nothing.
  Window.scroll_into_view(id_of(@group))
}

pub fn focus() { Window.focus(id_of(@group)) }

pub fn id_of(spot: Group) -> HtmlName {
  at = Grouping.day.position_of(game.puzzle.shape, spot)
  "spot-{at.grid}-{at.row}-{at.column}"
}
