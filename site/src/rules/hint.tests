import random
import ./explanation { explain }
import ./voyage { Route, Voyage }

test "hints finish any voyage from any right start, and their arithmetic gives their count" {
  set_time_limit(120s)
  route = each(Route.harbor, Route.coast, Route.open_sea, Route.gale)
  number = each(1..=5)
  puzzle = Voyage { route, number }.puzzle()
  var rng = random.new(number)
  for head_start in [0.0, 0.15, 0.4] {
    var known = puzzle.answer.map(count => if rng.chance(head_start) { some(count) } else { none })
    while known.has(none) {
      some(:deduction(step, count)) = hint_for(puzzle, known) else panic("there's no hint")
      expect known[step.target] is none
      columns = explain(step, puzzle.cells, known).columns
      expect columns.sum(column => column.terms.size) <= route.reach
      expect columns.all(column => column.conclusion().ends_with(" {count}."))
      known[step.target] = count
    }

    expect hint_for(puzzle, known) is none
  }
}

test "a wrong entry is pointed out before anything is worked out" {
  puzzle = Voyage { route: :harbor, number: 1 }.puzzle()
  var known: List<Count?> = List.filled(12, none)
  (known[0], known[7]) = (puzzle.answer[0], puzzle.answer[7] + 1)
  expect hint_for(puzzle, known) == some(:mistake(7))
}
