import ./helpers { cells }

const yellow = Group { species: :yellow, day: :monday }
const redstart = Group { species: :redstart, day: :monday }

// Monday's four cells come first: the yellow warblers' two, and then the redstarts'.
fn on_monday(tally: Tally, known: List<Count?>) -> Standing {
  tally.standing(cells, known + [9, 9, none, 9])
}

test "a total is met only when its cells are filled and add up exactly" {
  five = Tally.total(yellow, 5)
  expect on_monday(five, [2, 3, none, 9]) == :met
  expect on_monday(five, [5, none, 1, 1]) == :open
  expect on_monday(five, [6, none, 1, 1]) == :broken
  expect on_monday(five, [2, 2, 1, 1]) == :broken
}

test "to outnumber is to have strictly more" {
  more = Tally.more(yellow, redstart)
  expect on_monday(more, [2, 2, 3, 1]) == :broken
  expect on_monday(more, [2, 2, 4, none]) == :broken
  expect on_monday(more, [2, 2, 3, none]) == :open
  expect on_monday(more, [0, none, 3, 1]) == :open
  expect on_monday(more, [5, none, 3, 1]) == :met
}
