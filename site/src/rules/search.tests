import ./helpers { a_over_b, cells, rigging, yellow }

const answer: List<Count> = [2, 1, 0, 4, 1, 1, 1, 1]
const monday_blank: List<Count?> = [none, none, none, none, 1, 1, 1, 1]

test "a squeeze is found when nothing shorter works, if it's within reach" {
  tallies = [yellow(3), rigging(2), a_over_b]
  search = Search(tallies, cells, answer)
  expect search.next_step(monday_blank, 2) is none
  step = search.next_step(monday_blank, 3) else panic("no step")
  expect step.target == 0 and step.settles(tallies, cells, monday_blank) == 2
}

test "the step with the fewest tallies comes first" {
  last = Tally.total(cells[3].group(), 4)
  step = Search([yellow(3), rigging(2), a_over_b, last], cells, answer).next_step(monday_blank, 3)
  expect step?.target == 3
}

test "no step is found where two tables fit" {
  expect Search([yellow(3), rigging(2)], cells, answer).next_step(monday_blank, 5) is none
}
