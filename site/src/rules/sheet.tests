const cell = Cell { species: :redstart, perch: :crane, day: :monday }

test "notes are kept in order, and noting one again takes it away" {
  var sheet = Sheet()
  for count in [5, 0, 3, 5] { sheet.note(cell, count) }
  expect sheet.notes_on(cell) == [0, 3]
  for count in [0, 3] { sheet.note(cell, count) }
  expect sheet == Sheet()
}

test "erasing takes the entry first, and then the notes under it" {
  var sheet = Sheet()
  sheet.note(cell, 2)
  sheet.enter(cell, 0)
  sheet.erase(cell.group())
  expect sheet.entries.is_empty() and sheet.notes_on(cell) == [2]
  sheet.erase(cell.group())
  expect sheet == Sheet()
}

test "a note on an entry reopens it, and shows even if it was there underneath" {
  var sheet = Sheet()
  sheet.note(cell, 2)
  sheet.enter(cell, 4)
  sheet.note(cell, 2)
  expect sheet.entries.is_empty() and sheet.notes_on(cell) == [2]
}

// The figure after each of the digits.
fn typing(digits: [Count], group: Group) -> List<Jotting> {
  var figures = List<Jotting>()
  for digit in digits { figures.push(figure_after(figures.last(), digit, group)) }
  figures
}

test "a jotting has up to two digits" {
  expect typing([0, 1, 2, 7], Group { day: :monday }) == [0, 1, 12, 7]
}

test "the grand total's jotting goes up to 199, and then starts again" {
  expect typing([1, 9, 9, 2, 0, 8, 4, 1, 0, 0, 7], Group {})
    == [1, 19, 199, 2, 20, 8, 84, 1, 10, 100, 7]
}
