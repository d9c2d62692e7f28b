import ./table { Group, Shape }

// Monday's four cells come first: the yellow warblers' two, and then the redstarts'.
const cells = Shape { species: 2, perches: 2, days: 2 }.cells()
const answer: List<Count> = [2, 1, 0, 4, 1, 1, 1, 1]
const monday_blank: List<Count?> = [none, none, none, none, 1, 1, 1, 1]

const yellow = Tally.total(Group { species: :yellow, day: :monday }, 3)
const rigging = Tally.total(Group { perch: :rigging, day: :monday }, 2)
const more_aloft = Tally.more(cells[0].group(), cells[1].group())

test "a squeeze is found when nothing shorter works, if it's within reach" {
  tallies = [yellow, rigging, more_aloft]
  search = Search(tallies, cells, answer)
  expect search.next_step(monday_blank, 2) is none
  step = search.next_step(monday_blank, 3) else panic("no step")
  expect step.target == 0 and step.settles(tallies, cells, monday_blank) == 2
}

test "the step with the fewest tallies comes first" {
  last = Tally.total(cells[3].group(), 4)
  step = Search([yellow, rigging, more_aloft, last], cells, answer).next_step(monday_blank, 3)
  expect step?.target == 3
}

test "no step is found where two tables fit" {
  expect Search([yellow, rigging], cells, answer).next_step(monday_blank, 5) is none
}
