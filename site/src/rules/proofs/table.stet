// Why a shape lists each of its groups and cells once.
part of table

// Each axis has a place for every choice that the largest table has, and a last one for "all".
const species_places = Species.all.size + 1
const perch_places = Perch.all.size + 1

// The groups are listed by day, then by species and then by perch, so their places along those axes
// are the digits of a number that only goes up.
spec fn rank_at(day: Int, species: Int, perch: Int) -> Int {
  (day * species_places + species) * perch_places + perch
}

spec fn Shape.rank(self, group: Group) -> Int {
  rank_at(
    if group.day is some(day) { Int(day) } else { @days },
    if group.species is some(species) { Int(species) } else { @species },
    if group.perch is some(perch) { Int(perch) } else { @perches },
  )
}

spec fn Shape.lists_first(self, groups: [Group], rank: Int) -> Bool {
  groups.all_distinct(group => group)
    and every group: Group { groups.has(group) == (@has(group) and @rank(group) < rank) }
}

proof fn keeps_single_cells(groups: [Group]) {
  require groups.all_distinct(group => group)

  spec cells = groups.filter_map(group => group.cell())
  claim every cell: Cell { cells.has(cell) == groups.has(cell.group()) }
  claim cells.all_distinct(cell => cell)

  if groups.size > 0 { keeps_single_cells(groups[..groups.size - 1]) }
}
