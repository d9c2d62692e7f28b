import random
import ./explanation { explain }
import ./voyage { Route, Voyage }

// Each hint has to be for a blank, and within reach, and its arithmetic has to give its count.
fn follow_hints(puzzle: Puzzle, start: [Count?]) {
  var known: List<Count?> = start
  while known.has(none) {
    some(:deduction(step, count)) = hint_for(puzzle, known) else panic("there's no hint")
    expect known[step.target] is none
    columns = explain(step, puzzle.cells, known).columns
    expect columns.sum(column => column.terms.size) <= puzzle.reach
    expect columns.all(column => column.conclusion().ends_with(" {count}."))
    known[step.target] = count
  }

  expect hint_for(puzzle, known) is none
}

test "hints finish a voyage from any right start" {
  set_time_limit(120s)
  route = each(Route.harbor, Route.coast, Route.open_sea, Route.gale)
  number = each(1..=5)
  puzzle = Voyage { route, number }.puzzle()
  var rng = random.new(number)
  for share in [0.0, 0.15, 0.4] {
    follow_hints(puzzle, puzzle.answer.map(count => if rng.chance(share) {
      some(count)
    } else {
      none
    }))
  }
}

test "a wrong entry is pointed out before anything is worked out" {
  puzzle = Voyage { route: :harbor, number: 1 }.puzzle()
  var known: List<Count?> = List.filled(12, none)
  (known[0], known[7]) = (puzzle.answer[0], puzzle.answer[7] + 1)
  expect hint_for(puzzle, known) == some(:mistake(7))
}

test "there's still a hint where the search alone would be stuck" {
  puzzle = Voyage { route: :open_sea, number: 11 }.puzzle()
  expect Puzzle.of(puzzle.shape, puzzle.tallies, puzzle.answer, puzzle.reach) is none
  follow_hints(puzzle, List.filled(puzzle.cells.size, none))
}
