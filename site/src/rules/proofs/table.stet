// Why a shape lists each of its groups and cells once.
part of table

// The groups are listed in this order.
spec fn Shape.rank(self, group: Group) -> Int {
  20 * (if group.day is some(day) { Int(day) } else { @days })
    + 4 * (if group.species is some(species) { Int(species) } else { @species })
    + (if group.perch is some(perch) { Int(perch) } else { @perches })
}

spec fn Shape.lists_first(self, groups: [Group], rank: Int) -> Bool {
  groups.all_distinct(group => group)
    and every group: Group { groups.has(group) == (@has(group) and @rank(group) < rank) }
}

proof fn keeps_single_cells(groups: [Group]) {
  require groups.all_distinct(group => group)

  spec cells = groups.filter_map(group => group.cell())
  claim every cell: Cell { cells.has(cell) == groups.has(cell.group()) }
  claim cells.all_distinct(cell => cell)

  if groups.size > 0 { keeps_single_cells(groups[..groups.size - 1]) }
}
