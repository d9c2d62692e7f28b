import ./helpers { a_over_b, cells, minus, plus, rigging, yellow }

const nothing: List<Count?> = List.filled(8, none)

const tallies = [yellow(3), rigging(2), a_over_b]

test "one total less another settles the cell that doesn't cancel" {
  terms = [plus(yellow(3)), minus(rigging(2))]
  step = Step { target: 1, ceiling: terms, floor: negated(terms) }
  expect step.settles(tallies, cells, [none, none, 0, none, none, none, none, none]) == 1
  expect step.settles(tallies, cells, nothing) is none
}

test "a comparison can squeeze a count" {
  // Of three birds, more were in the rigging than not, and the rigging only held two.
  step = Step { target: 0, ceiling: [plus(rigging(2))], floor: [minus(yellow(3)), minus(a_over_b)] }
  expect step.settles(tallies, cells, nothing) == 2
  expect Step { ..step, floor: [] }.settles(tallies, cells, nothing) is none
  expect Step { ..step, ceiling: [plus(yellow(3))] }.settles(tallies, cells, nothing) is none
}

test "a total that's used up leaves zero, with no floor" {
  step = Step { target: 2, ceiling: [plus(rigging(2))], floor: [] }
  expect step.settles(tallies, cells, [2, none, none, none, none, none, none, none]) == 0
}

test "a step can't use a missing tally, or take a comparison for an exact difference" {
  known: List<Count?> = [none, 1, none, none, none, none, none, none]
  by_total = Step { target: 0, ceiling: [plus(yellow(3))], floor: [minus(yellow(3))] }
  expect by_total.settles(tallies, cells, known) == 2
  expect by_total.settles([rigging(2)], cells, known) is none
  by_comparison = Step { target: 0, ceiling: [plus(a_over_b)], floor: [minus(a_over_b)] }
  expect by_comparison.settles(tallies, cells, known) is none
}
