import ./voyage { Voyage }

test "a sheet is solved only when every count is entered, and right" {
  puzzle = Voyage { route: :harbor, number: 1 }.puzzle()
  var sheet = Sheet()
  expect settled_counts(puzzle, sheet).filter_map(count => count) == [4, 4]
  for i, cell in puzzle.cells {
    expect not is_solved(puzzle, settled_counts(puzzle, sheet))
    sheet.enter(cell, puzzle.answer[i])
  }

  expect is_solved(puzzle, settled_counts(puzzle, sheet))
  sheet.enter(puzzle.cells[0], 9)
  expect not is_solved(puzzle, settled_counts(puzzle, sheet))
}
