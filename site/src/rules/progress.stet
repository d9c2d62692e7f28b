// How far a sheet has got with its puzzle.
import ./puzzle { Puzzle, as_ints }
import ./sheet { Sheet }
import ./table { Cell }
import ./tally { Count, completes }

// A count is settled once it's entered in ink, or if it was photographed. Notes don't count.
pub fn settled_count(puzzle: Puzzle, sheet: Sheet, cell: Cell) -> Count? {
  if puzzle.total_of(cell.group()) is some(birds) {
    Count.of(birds)
  } else {
    sheet.entries.get(cell)
  }
}

pub fn settled_counts(puzzle: Puzzle, sheet: Sheet) -> List<Count?> {
  puzzle.cells.map(cell => settled_count(puzzle, sheet, cell))
}

pub fn broken_tallies(puzzle: Puzzle, known: [Count?]) -> Size {
  puzzle.tallies.count(tally => tally.standing(puzzle.cells, known) == :broken)
}

// It judges by the tallies alone, as the player has to, and that accepts the answer and no other.
pub fn is_solved(puzzle: Puzzle, known: [Count?]) -> Bool {
  require known.size == puzzle.cells.size
  claim result == every i in 0..known.size { known[i] == puzzle.answer[i] }

  if known.has(none) { return false }
  spec counts = known.map(count => Int(count else 0))
  prove completes(known, counts)

  puzzle.tallies.all(tally => tally.standing(puzzle.cells, known) == :met)
}
