// A plain model of Fill, which goes total by total as the player would.
import ./puzzle { Puzzle }
import ./table { Cell }
import ./tally { Count }

// Returns the entries that one press adds.
pub fn plain_fill(puzzle: Puzzle, entries: Map<Cell, Count>) -> Map<Cell, Count> {
  var wanted = Map<Cell, Set<Int>>()
  for group in puzzle.shape.groups() {
    var left = Int(puzzle.total_of(group) else continue), blanks = List<Cell>()
    for cell in puzzle.cells.filter(cell => group.has(cell)) {
      if puzzle.total_of(cell.group()) is some(birds) {
        left -= birds
      } else if entries.get(cell) is some(entry) {
        left -= entry
      } else {
        blanks.push(cell)
      }
    }

    if blanks is [only] { _ = wanted.get_or_insert(only, Set()).add(left) }
  }

  var added = Map<Cell, Count>()
  for cell, figures in wanted {
    for figure in figures {
      if figures.size == 1 and 0 <= figure <= 9 { added[cell] = figure }
    }
  }

  added
}
