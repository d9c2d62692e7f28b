const shape = Shape { species: 4, perches: 3, days: 2 }

test "each grouping puts its own axis across the grids" {
  group = Group { species: :blackpoll, perch: :crane, day: :tuesday }
  expect Grouping.day.position_of(shape, group) == Position { grid: 1, row: 3, column: 2 }
  expect Grouping.species.position_of(shape, group) == Position { grid: 3, row: 1, column: 2 }
  expect Grouping.perch.position_of(shape, group) == Position { grid: 2, row: 3, column: 1 }
}

test "a total is at the end of the line that it adds up" {
  expect Grouping.day.group_at(shape, Position { grid: 0, row: 1, column: 3 })
    == Group { species: :redstart, day: :monday }
  expect Grouping.day.group_at(shape, Position { grid: 2, row: 4, column: 0 })
    == Group { perch: :rigging }
}
