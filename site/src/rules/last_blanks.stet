// What Fill enters: the birds that a total has left, in its one blank.
import ./progress { settled_counts }
import ./puzzle { Puzzle }
import ./sheet { Sheet }
import ./table { Cell }
import ./tally { Count, Tally, subtotal }

// Returns the birds that a total has left, if that box is its one blank.
fn left_for(at: Size, tally: Tally, cells: [Cell], known: [Count?]) -> Int? {
  require at < cells.size and known.size == cells.size

  :total(group, birds) = tally else return none
  if known[at] is not none or not group.has(cells[at]) { return none }
  so_far = subtotal(group, cells, known)
  if so_far.blanks == 1 { birds - so_far.birds } else { none }
}

// After a wrong entry, the totals may disagree about a box or leave it what no count can be. Then
// nothing that's entered would match them, so it stays blank.
fn count_for(at: Size, tallies: [Tally], cells: [Cell], known: [Count?]) -> Count? {
  require at < cells.size and known.size == cells.size

  figures = tallies.filter_map(tally => left_for(at, tally, cells, known))
  first = try figures.first()
  if figures.all(figure => figure == first) { Count.of(first) } else { none }
}

// The sheet after one press. Every box goes by the counts from before it.
pub fn with_last_blanks(puzzle: Puzzle, sheet: Sheet) -> Sheet {
  known = settled_counts(puzzle, sheet)
  var filled = copy sheet
  for at, cell in puzzle.cells {
    if count_for(at, puzzle.tallies, puzzle.cells, known) is some(count) {
      filled.enter(cell, count)
    }
  }

  filled
}
