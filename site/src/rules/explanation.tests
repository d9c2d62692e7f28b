import ./table { Group, Shape }
import ./tally { Tally }

// Monday's four cells come first: the yellow warblers' two, and then the redstarts'.
const cells = Shape { species: 2, perches: 2, days: 2 }.cells()

const yellow = Tally.total(Group { species: :yellow, day: :monday }, 3)
const rigging = Tally.total(Group { perch: :rigging, day: :monday }, 2)
const more_aloft = Tally.more(cells[0].group(), cells[1].group())

fn plus(tally: Tally) -> Term { Term { sign: 1, tally } }
fn minus(tally: Tally) -> Term { Term { sign: -1, tally } }

fn written(step: Step, monday: List<Count?>) -> List<Text> {
  explain(step, cells, monday + [1, 1, 1, 1]).columns.map(
    column => "[{column.settled.map(birds => "{birds}").join(" ")}] {column.expression()} {column.relation.words} {column.remainder()}. {column.conclusion()}"
  )
}

test "an exact sum is one column, in which a subtracted count is added back" {
  terms = [minus(rigging), plus(yellow)]
  expect written(Step { target: 1, ceiling: terms, floor: negated(terms) }, [none, none, 1, none])
    == ["[-1] A is 2. So A is 2."]
}

test "a squeeze is two columns, and half a bird rounds inward" {
  four = Tally.total(Group { species: :yellow, day: :monday }, 4)
  three = Tally.total(Group { perch: :rigging, day: :monday }, 3)
  step = Step { target: 0, ceiling: [plus(three)], floor: [minus(four), minus(more_aloft)] }
  expect written(step, [none, none, none, none]) == [
    "[] A + B is at most 3. No count is below zero, so A is at most 3.",
    "[] 2A is at least 5. Counts are whole, so A is at least 3.",
  ]
}

test "a total that's used up leaves zero" {
  step = Step { target: 2, ceiling: [plus(rigging)], floor: [] }
  expect written(step, [2, none, none, none]) == ["[2] A is at most 0. So A is 0."]
}
