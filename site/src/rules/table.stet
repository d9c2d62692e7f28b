// The three-way table: its cells, and the groups of cells that a sailor might count together.

import json { Json }

part proofs/table

pub table Species | label: Str  | plural: Str {
  yellow          | "Yellow"    | "yellow warblers"
  redstart        | "Redstart"  | "redstarts"
  cerulean        | "Cerulean"  | "ceruleans"
  blackpoll       | "Blackpoll" | "blackpolls"
}

pub table Perch | label: Str | phrase: Str {
  rigging       | "Rigging"  | "in the rigging"
  cargo         | "Cargo"    | "on the cargo"
  crane         | "Crane"    | "on the crane"
}

pub table Day | label: Str  | short: Str {
  monday      | "Monday"    | "Mon"
  tuesday     | "Tuesday"   | "Tue"
  wednesday   | "Wednesday" | "Wed"
}

pub data Cell is Json { species: Species, perch: Perch, day: Day }

// A field that's none takes in everything along that axis, so `Group {}` is the whole table.
pub data Group is Json { species: Species? = none, perch: Perch? = none, day: Day? = none }

pub fn Group.has(self, cell: Cell) -> Bool {
  (@species is none or @species == cell.species)
    and (@perch is none or @perch == cell.perch)
    and (@day is none or @day == cell.day)
}

// Returns the group's one cell, or none if it takes in a whole axis.
pub fn Group.cell(self) -> Cell? {
  Cell { species: try @species, perch: try @perch, day: try @day }
}

// Whether the group names a species, a perch and a day.
pub fn Group.axes(self) -> (Bool, Bool, Bool) {
  (@species is not none, @perch is not none, @day is not none)
}

pub fn Cell.group(self) -> Group { Group { species: @species, perch: @perch, day: @day } }

// How many of the species, perches and days a table uses. It always uses the first ones.
pub data Shape { species: Int, perches: Int, days: Int }
  where 2 <= species <= 4 and 2 <= perches <= 3 and 2 <= days <= 3

pub fn Shape.all_species(self) -> List<Species> { Species.all[..@species] }
pub fn Shape.all_perches(self) -> List<Perch> { Perch.all[..@perches] }
pub fn Shape.all_days(self) -> List<Day> { Day.all[..@days] }

pub fn Shape.has(self, group: Group) -> Bool {
  (group.species is not some(species) or Int(species) < @species)
    and (group.perch is not some(perch) or Int(perch) < @perches)
    and (group.day is not some(day) or Int(day) < @days)
}

// Every group, including those of one cell and the one of the whole table.
pub fn Shape.groups(self) -> List<Group> {
  claim every group: Group { result.has(group) == @has(group) }
  claim result.all_distinct(group => group)

  var groups = List<Group>()
  for d, day in each_and_all(@all_days()) {
    invariant @lists_first(groups, rank_at(d, 0, 0))

    for s, species in each_and_all(@all_species()) {
      invariant @lists_first(groups, rank_at(d, s, 0))

      for p, perch in each_and_all(@all_perches()) {
        invariant @lists_first(groups, rank_at(d, s, p))

        groups.push(Group { species, perch, day })
      }
    }
  }

  groups
}

// A table of counts is a plain list, which has them in this order.
pub fn Shape.cells(self) -> List<Cell> {
  claim @is_listed_by(result)

  groups = @groups()
  proof keeps_single_cells(groups)
  groups.filter_map(group => group.cell())
}

// The list has each of the table's cells once, and no others.
pub spec fn Shape.is_listed_by(self, cells: [Cell]) -> Bool {
  cells.all_distinct(cell => cell) and every cell: Cell {
    cells.has(cell)
      == (Int(cell.species) < @species and Int(cell.perch) < @perches and Int(cell.day) < @days)
  }
}

fn each_and_all<T: Copy>(choices: [T]) -> List<T?> {
  var options = choices.map(choice => some(choice))
  options.push(none)
  options
}
