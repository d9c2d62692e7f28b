// Lays the table out as grids, in any of three ways. Each axis gets one extra place at its end for
// "all of them", so every group has its own spot: a total sits at the end of the line that it adds
// up, and the last grid adds up the others.
import ./table { Cell, Day, Group, Perch, Shape, Species }

pub table Grouping | label: Str {
  day              | "By day"
  species          | "By species"
  perch            | "By perch"
}

pub data Position { grid: Size, row: Size, column: Size }

pub fn Position.is_within(self, last: Position) -> Bool {
  @grid <= last.grid and @row <= last.row and @column <= last.column
}

pub fn Grouping.position_of(self, shape: Shape, group: Group) -> Position {
  species = if group.species is some(one) { Int(one) } else { shape.species }
  perch = if group.perch is some(one) { Int(one) } else { shape.perches }
  day = if group.day is some(one) { Int(one) } else { shape.days }
  match self {
    :day => Position { grid: day, row: species, column: perch }
    :species => Position { grid: species, row: day, column: perch }
    :perch => Position { grid: perch, row: species, column: day }
  }
}

// The last spot is the grand total's.
pub fn Grouping.last(self, shape: Shape) -> Position { @position_of(shape, Group {}) }

pub fn Grouping.group_at(self, shape: Shape, at: Position) -> Group {
  (species, perch, day) = match self {
    :day => (at.row, at.column, at.grid)
    :species => (at.grid, at.column, at.row)
    :perch => (at.row, at.grid, at.column)
  }

  Group {
    species: if species < shape.species { Species.all[species] } else { none },
    perch: if perch < shape.perches { Perch.all[perch] } else { none },
    day: if day < shape.days { Day.all[day] } else { none },
  }
}

// However the table is grouped, none of its cells or totals is left off the grids.
pub proof fn every_group_is_shown(grouping: Grouping, shape: Shape, group: Group) {
  require shape.has(group)
  claim grouping.position_of(shape, group).is_within(grouping.last(shape))
  claim grouping.group_at(shape, grouping.position_of(shape, group)) == group
}

// Every spot shows a group of this table, and no two spots show the same one.
pub proof fn no_group_is_shown_twice(grouping: Grouping, shape: Shape, at: Position) {
  require at.is_within(grouping.last(shape))
  claim shape.has(grouping.group_at(shape, at))
  claim grouping.position_of(shape, grouping.group_at(shape, at)) == at
}

// A total counts just the cells that it lines up with: those of its own grid, row and column, or
// where it's in the last of those, of them all.
pub proof fn totals_add_up_their_lines(grouping: Grouping, shape: Shape, at: Position, cell: Cell) {
  require at.is_within(grouping.last(shape)) and shape.has(cell.group())

  spec (last, own) = (grouping.last(shape), grouping.position_of(shape, cell.group()))
  claim grouping.group_at(shape, at).has(cell)
    == ((at.grid == own.grid or at.grid == last.grid)
      and (at.row == own.row or at.row == last.row)
      and (at.column == own.column or at.column == last.column))
}
