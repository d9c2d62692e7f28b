// How far a sheet has got with its puzzle.
import ./limits { finding_from }
import ./puzzle { Puzzle, as_ints }
import ./sheet { Change, Sheet }
import ./table { Cell }
import ./tally { Count, completes, one_cell_is_its_count }

pub spec fn is_photographed(puzzle: Puzzle, cell: Cell) -> Bool {
  any tally in puzzle.tallies { tally is :total(group, _) and group == cell.group() }
}

// A count is settled once it's entered, or if it was photographed. Notes don't count.
pub fn settled_count(puzzle: Puzzle, sheet: Sheet, cell: Cell) -> Count? {
  // A photograph gives the true count, whatever the sheet says. Any other count is just what was
  // entered, right or wrong, so it gives nothing away.
  claim if is_photographed(puzzle, cell) {
    any i in 0..puzzle.cells.size { puzzle.cells[i] == cell and result == puzzle.answer[i] }
  } else {
    result == sheet.entries.get(cell)
  }

  if puzzle.total_of(cell.group()) is some(birds) {
    prove puzzle.cells.has(cell)
    prove every i in 0..puzzle.cells.size {
      if puzzle.cells[i] == cell { puzzle.answer[i] == birds }
    } by {
      one_cell_is_its_count(puzzle.cells, as_ints(puzzle.answer), i)
    }

    Count.of(birds)
  } else {
    sheet.entries.get(cell)
  }
}

pub fn settled_counts(puzzle: Puzzle, sheet: Sheet) -> List<Count?> {
  claim result.size == puzzle.cells.size
  claim every i in 0..result.size {
    spec cell = puzzle.cells[i]
    result[i]
      == if is_photographed(puzzle, cell) {
        some(puzzle.answer[i])
      } else {
        sheet.entries.get(cell)
      }
  }

  puzzle.cells.map(cell => settled_count(puzzle, sheet, cell))
}

pub fn broken_tallies(puzzle: Puzzle, known: [Count?]) -> Size {
  require known.size == puzzle.cells.size

  // A player who has made no mistake is never told that a tally doesn't match.
  claim if completes(known, as_ints(puzzle.answer)) { result == 0 }

  puzzle.tallies.count(tally => tally.standing(puzzle.cells, known) == :broken)
}

// It judges by the tallies alone, as the player has to, and that accepts the answer and no other.
pub fn is_solved(puzzle: Puzzle, known: [Count?]) -> Bool {
  require known.size == puzzle.cells.size
  claim result == every i in 0..known.size { known[i] == puzzle.answer[i] }

  if known.has(none) { return false }
  spec counts = known.map(count => Int(count else 0))
  prove completes(known, counts)

  puzzle.tallies.all(tally => tally.standing(puzzle.cells, known) == :met)
}

// Each count that's the player's to write has been entered, and is right.
pub spec fn is_finished(puzzle: Puzzle, sheet: Sheet) -> Bool {
  every i in 0..puzzle.cells.size {
    is_photographed(puzzle, puzzle.cells[i])
      or sheet.entries.get(puzzle.cells[i]) == puzzle.answer[i]
  }
}

// A voyage ends just then. So notes, jottings and anything that's saved under a photograph can
// neither end it nor block it.
pub proof fn right_entries_end_the_voyage(puzzle: Puzzle, sheet: Sheet) {
  claim is_solved(puzzle, settled_counts(puzzle, sheet)) == is_finished(puzzle, sheet)
}

// A finished table can be replaced as a whole, by Undo or Start over, but not written on.
pub fn is_allowed(change: Change, puzzle: Puzzle, sheet: Sheet) -> Bool {
  claim result == (change is :replace(..) or not is_finished(puzzle, sheet))

  change is :replace(..) or not is_solved(puzzle, settled_counts(puzzle, sheet))
}

// A player who has made no mistake is never told otherwise by the slate, or led into one.
pub proof fn the_slate_is_right_while_the_entries_are(puzzle: Puzzle, sheet: Sheet) {
  require every i in 0..puzzle.cells.size {
    sheet.entries.get(puzzle.cells[i]) is not some(entry) or entry == puzzle.answer[i]
  }

  spec known = settled_counts(puzzle, sheet)
  claim finding_from(sheet.slate, puzzle.tallies, puzzle.cells, known) is :limits(boxes)
    and every box in boxes {
      box.allow(puzzle.answer[box.at])
        and (box.offer() is not some(count) or count == puzzle.answer[box.at])
    }
}
