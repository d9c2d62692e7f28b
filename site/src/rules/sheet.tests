const cell = Cell { species: :redstart, perch: :crane, day: :monday }

test "notes are kept in order, and noting one again takes it away" {
  var sheet = Sheet()
  for count in [5, 0, 3, 5] { sheet.note(cell, count) }
  expect sheet.notes_on(cell) == [0, 3]
  for count in [0, 3] { sheet.note(cell, count) }
  expect sheet == Sheet()
}

test "erasing takes the entry first, and then the notes under it" {
  var sheet = Sheet()
  sheet.note(cell, 2)
  sheet.enter(cell, 0)
  sheet.erase(cell.group())
  expect sheet.entries.is_empty() and sheet.notes_on(cell) == [2]
  sheet.erase(cell.group())
  expect sheet == Sheet()
}

test "a note on an entry reopens it, and shows even if it was there underneath" {
  var sheet = Sheet()
  sheet.note(cell, 2)
  sheet.enter(cell, 4)
  sheet.note(cell, 2)
  expect sheet.entries.is_empty() and sheet.notes_on(cell) == [2]
}

test "a jotting has up to two digits" {
  monday = Group { day: :monday }
  var sheet = Sheet()
  for digit in [0, 1, 2] { sheet.jot(monday, digit) }
  expect sheet.jottings.get(monday) == 12
  sheet.jot(monday, 7)
  expect sheet.jottings.get(monday) == 7
}

test "the grand total's jotting goes up to 199, and then starts again" {
  var sheet = Sheet()
  for figure in [199, 20, 84, 100, 7] {
    for digit in "{figure}".bytes { sheet.jot(Group {}, digit - '0') }
    expect sheet.jottings.get(Group {}) == figure
  }
}
