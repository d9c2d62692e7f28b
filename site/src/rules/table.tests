test "a table has each cell once, and a group for each way to total them" (shape: Shape) {
  cells = shape.cells()
  expect cells.size == shape.species * shape.perches * shape.days
  expect Set.of(cells).size == cells.size
  expect Set.of(shape.groups()).size == (shape.species + 1) * (shape.perches + 1) * (shape.days + 1)
}

test "a group has the cells that match every axis it names" {
  cells = Shape { species: 4, perches: 3, days: 2 }.cells()
  expect cells.count(cell => Group {}.has(cell)) == 24
  expect cells.count(cell => Group { species: :redstart }.has(cell)) == 6
  expect cells.count(cell => Group { perch: :crane, day: :monday }.has(cell)) == 4
}

test "a cell's own group has that cell alone" (cell: Cell, other: Cell) {
  expect cell.group().cell() == cell
  expect cell.group().has(other) == (cell == other)
}
