// A thumbnail of the grids, which shows the cells that a sum adds and those that it subtracts.
import ../cursor
import ../game
import ../rules/table { Cell }
import ../rules/working { Term, weight_in }

const pitch = 7
const gap = 4

// A cell in `without` is left plain, as if it had canceled.
pub view Footprint(terms: [Term], without: [Cell] = []) {
  live last = cursor.grouping.last(game.puzzle.shape)
  live grid_width = @last.column * pitch + gap
  live width = @last.grid * @grid_width - gap
  live height = @last.row * pitch

  <svg
    class="footprint"
    viewBox="0 0 {@width} {@height}"
    width={@width}
    height={@height}
    aria-hidden="true"
  >
    for i, cell in game.puzzle.cells key i {
      at = cursor.grouping.position_of(game.puzzle.shape, cell.group())
      weight = if without.has(cell) { 0 } else { weight_in(terms, cell) }
      <rect
        class.added={weight > 0}
        class.subtracted={weight < 0}
        x={at.grid * @grid_width + at.column * pitch}
        y={at.row * pitch}
        width={pitch - 1}
        height={pitch - 1}
        rx={if weight < 0 { 3 } else { 1 }}
      />
    }
  </svg>
}
