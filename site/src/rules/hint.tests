import random
import ./explanation { Explanation, explain }
import ./limits { finding_from }
import ./slate { Side, Slate }
import ./tally { Tally }
import ./voyage { Route, Voyage }

// With the answer's counts in place of its letters, the foot of each column has to be true, and the
// other letters have to lean the way that lets the conclusion drop them.
fn expect_true_working(puzzle: Puzzle, worked: Explanation, target: Size) {
  var counts = Map<Text, Int>()
  for i, cell in puzzle.cells {
    if worked.letters.get(cell) is some(letter) { counts[letter] = puzzle.answer[i] }
  }

  expect worked.letters.get(puzzle.cells[target]) == "A" and counts.size == worked.letters.size
  for column in worked.columns {
    expect column.unknowns[0].letter == "A" and column.unknowns[0].weight > 0
    others = column.unknowns[1..]
    birds = column.unknowns.sum(unknown => unknown.weight * counts[unknown.letter])
    expect match column.relation {
      :exactly => birds == column.remainder() and others.is_empty()
      :at_most => birds <= column.remainder() and others.all(other => other.weight > 0)
      :at_least => birds >= column.remainder() and others.all(other => other.weight < 0)
    }
  }
}

// The page refuses a photograph, but there it's always settled, as it may not be in these tests.
fn is_settled_photograph(tally: Tally, puzzle: Puzzle, known: [Count?]) -> Bool {
  :total(group, _) = tally else return false
  puzzle.cells.find_where(cell => cell.group() == group) is some(at) and known[at] is not none
}

// The slate has to offer the count too, whether a column is copied as it is or turned round.
fn expect_same_on_slate(puzzle: Puzzle, known: [Count?], worked: Explanation, target: Size) {
  for is_turned in [false, true] {
    var slate = Slate {}
    for i, column in worked.columns {
      for term in column.terms {
        if is_settled_photograph(term.tally, puzzle, known) { continue }
        slate = slate.after(:put(Side.all[i], if is_turned { term.opposite() } else { term }))
      }
    }

    :limits(boxes) = finding_from(slate, puzzle.tallies, puzzle.cells, known)
      else panic("right entries were blamed")
    expect boxes.any(box => box.at == target and box.offer() == puzzle.answer[target])
  }
}

// Each hint has to be for a blank, and within reach, and its arithmetic has to give its count.
fn follow_hints(puzzle: Puzzle, start: [Count?]) {
  var known: List<Count?> = start
  while known.has(none) {
    some(:deduction(step, count)) = hint_for(puzzle, known) else panic("there's no hint")
    expect known[step.target] is none
    worked = explain(step, puzzle.cells, known)
    expect_true_working(puzzle, worked, step.target)
    expect_same_on_slate(puzzle, known, worked, step.target)
    columns = worked.columns
    expect columns.sum(column => column.terms.size) <= puzzle.reach
    expect columns.all(column => column.conclusion().ends_with(" {count}."))
    known[step.target] = count
  }

  expect hint_for(puzzle, known) is none
}

test "hints finish a voyage from any right start" {
  set_time_limit(120s)
  route = each(Route.harbor, Route.coast, Route.open_sea, Route.gale)
  number = each(1..=5)
  puzzle = Voyage { route, number }.puzzle()
  var rng = random.new(number)
  for share in [0.0, 0.15, 0.4] {
    follow_hints(puzzle, puzzle.answer.map(count => if rng.chance(share) {
      some(count)
    } else {
      none
    }))
  }
}

test "hints finish any voyage, whichever counts came first" (voyage: Voyage, found: List<u8>) {
  set_time_limit(120s)
  puzzle = voyage.puzzle()
  var known: List<Count?> = List.filled(puzzle.cells.size, none)
  for pick in found {
    at = Int(pick) % known.size
    known[at] = puzzle.answer[at]
  }

  follow_hints(puzzle, known)
}

test "a wrong entry is pointed out before anything is worked out" {
  puzzle = Voyage { route: :harbor, number: 1 }.puzzle()
  var known: List<Count?> = List.filled(12, none)
  (known[0], known[7]) = (puzzle.answer[0], puzzle.answer[7] + 1)
  expect hint_for(puzzle, known) == some(:mistake(7))
}

test "there's still a hint where the search alone would be stuck" {
  puzzle = Voyage { route: :open_sea, number: 11 }.puzzle()
  expect Puzzle.of(puzzle.shape, puzzle.tallies, puzzle.answer, puzzle.reach) is none
  follow_hints(puzzle, List.filled(puzzle.cells.size, none))
}
