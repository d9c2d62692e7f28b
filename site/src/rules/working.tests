import ./table { Shape }

// Monday's four cells come first: the yellow warblers' two, and then the redstarts'.
const cells = Shape { species: 2, perches: 2, days: 2 }.cells()
const nothing: List<Count?> = List.filled(8, none)

const yellow = Tally.total(Group { species: :yellow, day: :monday }, 3)
const rigging = Tally.total(Group { perch: :rigging, day: :monday }, 2)
const more_aloft = Tally.more(cells[0].group(), cells[1].group())
const tallies = [yellow, rigging, more_aloft]

fn plus(tally: Tally) -> Term { Term { sign: 1, tally } }
fn minus(tally: Tally) -> Term { Term { sign: -1, tally } }

test "one total less another settles the cell that doesn't cancel" {
  terms = [plus(yellow), minus(rigging)]
  step = Step { target: 1, ceiling: terms, floor: negated(terms) }
  expect step.settles(tallies, cells, [none, none, 0, none, none, none, none, none]) == 1
  expect step.settles(tallies, cells, nothing) is none
}

test "a comparison can squeeze a count" {
  // Of three birds, more were in the rigging than not, and the rigging only held two.
  step = Step { target: 0, ceiling: [plus(rigging)], floor: [minus(yellow), minus(more_aloft)] }
  expect step.settles(tallies, cells, nothing) == 2
  expect Step { ..step, floor: [] }.settles(tallies, cells, nothing) is none
  expect Step { ..step, ceiling: [plus(yellow)] }.settles(tallies, cells, nothing) is none
}

test "a total that's used up leaves zero, with no floor" {
  step = Step { target: 2, ceiling: [plus(rigging)], floor: [] }
  expect step.settles(tallies, cells, [2, none, none, none, none, none, none, none]) == 0
}

test "a step can't use a withheld tally, or take a comparison for an exact difference" {
  known: List<Count?> = [none, 1, none, none, none, none, none, none]
  by_total = Step { target: 0, ceiling: [plus(yellow)], floor: [minus(yellow)] }
  expect by_total.settles(tallies, cells, known) == 2
  expect by_total.settles([rigging], cells, known) is none
  by_comparison = Step { target: 0, ceiling: [plus(more_aloft)], floor: [minus(more_aloft)] }
  expect by_comparison.settles(tallies, cells, known) is none
}
