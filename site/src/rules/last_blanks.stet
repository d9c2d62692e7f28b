// What Fill enters: the birds that a total has left, in its one blank.
import ./progress { is_photographed, settled_counts }
import ./puzzle { Puzzle, as_ints }
import ./sheet { Sheet }
import ./table { Cell, Group }
import ./tally { Count, Tally, completes, subtotal }

part proofs/last_blanks

// The tally is a total, and that box is its one blank.
spec fn is_last_blank(at: Int, tally: Tally, cells: [Cell], known: [Count?]) -> Bool {
  require 0 <= at < cells.size and known.size == cells.size

  tally is :total(group, _)
    and every i in 0..cells.size { (group.has(cells[i]) and known[i] is none) == (i == at) }
}

// The tally is a total, and its settled counts are this many birds short of it.
spec fn has_left(tally: Tally, left: Int, cells: [Cell], known: [Count?]) -> Bool {
  require known.size == cells.size

  tally is :total(group, birds)
    and birds - left
      == range_list(0, cells.size).sum(i => if group.has(cells[i]) { known[i] else 0 } else { 0 })
}

// The box is the last blank of some total, and each such total has that count left.
spec fn is_due(count: Int, at: Int, tallies: [Tally], cells: [Cell], known: [Count?]) -> Bool {
  require 0 <= at < cells.size and known.size == cells.size

  (any tally in tallies { is_last_blank(at, tally, cells, known) }) and every tally in tallies {
    if is_last_blank(at, tally, cells, known) { has_left(tally, count, cells, known) }
  }
}

// Returns the birds that a total has left, if that box is its one blank.
fn left_for(at: Size, tally: Tally, cells: [Cell], known: [Count?]) -> Int? {
  require at < cells.size and known.size == cells.size
  claim (result is not none) == is_last_blank(at, tally, cells, known)
  claim if result is some(left) { has_left(tally, left, cells, known) }

  :total(group, birds) = tally else return none
  if known[at] is not none or not group.has(cells[at]) { return none }
  so_far = subtotal(group, cells, known)
  proof counts_other_blanks(group, at, cells, known, cells.size)
  if so_far.blanks == 1 { birds - so_far.birds } else { none }
}

// After a wrong entry, the totals may disagree about a box or leave it what no count can be. Then
// nothing that's entered would match them, so it stays blank.
fn count_for(at: Size, tallies: [Tally], cells: [Cell], known: [Count?]) -> Count? {
  require at < cells.size and known.size == cells.size
  claim every count: Count {
    (result == count) == is_due(count, at, tallies, cells, known)
  }

  figures = tallies.filter_map(tally => left_for(at, tally, cells, known))
  first = try figures.first()
  if figures.all(figure => figure == first) { Count.of(first) } else { none }
}

// The sheet after one press. Every box goes by the counts from before it.
pub fn with_last_blanks(puzzle: Puzzle, sheet: Sheet) -> Sheet {
  // A box gets the count that's due there, and otherwise stays as it was.
  spec before = settled_counts(puzzle, sheet)
  claim every at in 0..puzzle.cells.size {
    spec cell = puzzle.cells[at]
    every count: Count {
      (sheet.entries.get(cell) is none and result.entries.get(cell) == count)
        == is_due(count, at, puzzle.tallies, puzzle.cells, before)
    }
  }

  // Nothing that the player wrote is lost, and only the table's blank boxes are written in.
  claim every cell: Cell {
    result.entries.get(cell) == sheet.entries.get(cell)
      or (puzzle.cells.has(cell)
        and not sheet.entries.has(cell)
        and not is_photographed(puzzle, cell))
  }

  claim identical(result.notes, sheet.notes)
    and identical(result.jottings, sheet.jottings)
    and identical(result.slate, sheet.slate)

  known = settled_counts(puzzle, sheet)
  var filled = copy sheet
  for at, cell in puzzle.cells {
    invariant every i in 0..at {
      every count: Count {
        (sheet.entries.get(puzzle.cells[i]) is none
            and filled.entries.get(puzzle.cells[i]) == count)
          == is_due(count, i, puzzle.tallies, puzzle.cells, known)
      }
    }

    invariant every other: Cell {
      filled.entries.get(other) == sheet.entries.get(other)
        or (puzzle.cells[..at].has(other)
          and not sheet.entries.has(other)
          and not is_photographed(puzzle, other))
    }

    if count_for(at, puzzle.tallies, puzzle.cells, known) is some(count) {
      filled.enter(cell, count)
    }
  }

  filled
}

// A player who has made no mistake is never led into one, and has every last blank filled.
pub proof fn fill_is_right_while_the_entries_are(puzzle: Puzzle, sheet: Sheet, at: Size) {
  require at < puzzle.cells.size
  require every i in 0..puzzle.cells.size {
    sheet.entries.get(puzzle.cells[i]) is not some(entry) or entry == puzzle.answer[i]
  }

  spec known = settled_counts(puzzle, sheet)
  spec filled = with_last_blanks(puzzle, sheet).entries.get(puzzle.cells[at])
  claim filled is none or filled == puzzle.answer[at]
  claim every tally in puzzle.tallies {
    if is_last_blank(at, tally, puzzle.cells, known) { filled == puzzle.answer[at] }
  }

  prove every tally in puzzle.tallies {
    if is_last_blank(at, tally, puzzle.cells, known) {
      has_left(tally, puzzle.answer[at], puzzle.cells, known)
    }
  } by {
    if tally is :total(group, _) and is_last_blank(at, tally, puzzle.cells, known) {
      last_blank_has_the_rest(
        group,
        at,
        puzzle.cells,
        known,
        as_ints(puzzle.answer),
        puzzle.cells.size,
      )
    }
  }
}
