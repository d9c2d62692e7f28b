// What the crew wrote down, and what it means for a table to match it.
import json { Json }
import ./table { Cell, Group, Shape }

// The counts are small, so that each is one key. No tally relies on that limit.
pub type Count = Int where 0 <= it <= 9
pub type Total = Int where 0 <= it <= 999

pub type Tally = total(group: Group, birds: Total) | more(larger: Group, smaller: Group)

pub Tally is Json

// A sailor compares like with like: two species, two perches or two days, with all else the same.
pub fn are_comparable(a: Group, b: Group) -> Bool {
  claim result == (are_two_species(a, b) or are_two_perches(a, b) or are_two_days(a, b))

  differences = [a.species != b.species, a.perch != b.perch, a.day != b.day]
  a.axes() == b.axes() and differences.count(differs => differs) == 1
}

pub spec fn are_two_species(a: Group, b: Group) -> Bool {
  a.species is not none
    and b.species is not none
    and a != b
    and b == Group { ..a, species: b.species }
}

pub spec fn are_two_perches(a: Group, b: Group) -> Bool {
  a.perch is not none and b.perch is not none and a != b and b == Group { ..a, perch: b.perch }
}

pub spec fn are_two_days(a: Group, b: Group) -> Bool {
  a.day is not none and b.day is not none and a != b and b == Group { ..a, day: b.day }
}

// A total needs a spot on the grids, and a comparison needs a sentence that says all of it.
pub fn Tally.can_be_shown(self, shape: Shape) -> Bool {
  claim if result and self is :more(a, b) {
    shape.has(a)
      and shape.has(b)
      and (are_two_species(a, b) or are_two_perches(a, b) or are_two_days(a, b))
  }

  match self {
    :total(group, _) => shape.has(group)
    :more(larger, smaller) =>
      shape.has(larger) and shape.has(smaller) and are_comparable(larger, smaller)
  }
}

pub spec fn birds_in(group: Group, cells: [Cell], counts: [Int]) -> Int {
  require counts.size == cells.size

  range_list(0, cells.size).sum(i => if group.has(cells[i]) { counts[i] } else { 0 })
}

// A cell's own group takes in its count and no other.
pub proof fn one_cell_is_its_count(cells: [Cell], counts: [Int], at: Size) {
  require counts.size == cells.size and at < cells.size and cells.all_distinct(cell => cell)
  claim birds_in(cells[at].group(), cells, counts) == counts[at]

  prove every size in 0..=cells.size {
    range_list(0, size).sum(i => if cells[at].group().has(cells[i]) { counts[i] } else { 0 })
      == if at < size { counts[at] } else { 0 }
  }
}

pub spec fn is_true(tally: Tally, cells: [Cell], counts: [Int]) -> Bool {
  require counts.size == cells.size

  match tally {
    :total(group, birds) => birds_in(group, cells, counts) == birds
    :more(larger, smaller) => birds_in(larger, cells, counts) > birds_in(smaller, cells, counts)
  }
}

// Every count is a whole number of zero or more, however large, and all the tallies match exactly.
pub spec fn fits(tallies: [Tally], cells: [Cell], counts: [Int]) -> Bool {
  counts.size == cells.size
    and (every count in counts { count >= 0 })
    and (every tally in tallies { is_true(tally, cells, counts) })
}

// These counts are one way to fill in the blanks of a table that's partly known.
pub spec fn completes(known: [Count?], counts: [Int]) -> Bool {
  counts.size == known.size and every i in 0..known.size {
    counts[i] >= 0 and if known[i] is some(count) { counts[i] == count }
  }
}

// What's known of one group: the birds that are counted so far, and how many cells are blank.
pub data Subtotal { birds: Int, blanks: Size }

pub fn subtotal(group: Group, cells: [Cell], known: [Count?]) -> Subtotal {
  require known.size == cells.size
  claim result.birds
    == range_list(0, cells.size).sum(i => if group.has(cells[i]) { known[i] else 0 } else { 0 })
  claim result.blanks
    == range_list(0, cells.size).count(i => group.has(cells[i]) and known[i] is none)
  claim if every count in known { count is not none } { result.blanks == 0 }
  claim every counts: List<Int> {
    if completes(known, counts) {
      spec birds = birds_in(group, cells, counts)
      if result.blanks == 0 { birds == result.birds } else { birds >= result.birds }
    }
  }

  var birds = 0, blanks: Size = 0
  for i, cell in cells {
    if not group.has(cell) { continue }
    if known[i] is some(count) { birds += count } else { blanks += 1 }
  }

  Subtotal { birds, blanks }
}

pub type Standing = open | met | broken

// How a tally stands against the counts so far. It never looks at the answer, so it can't leak it.
pub fn Tally.standing(self, cells: [Cell], known: [Count?]) -> Standing {
  require known.size == cells.size

  // It's only met if it holds however the blanks are filled, and only broken if it never can.
  claim every counts: List<Int> {
    if completes(known, counts) and result != :open {
      is_true(self, cells, counts) == (result == :met)
    }
  }

  claim if every count in known { count is not none } { result != :open }

  match self {
    :total(group, birds) => {
      so_far = subtotal(group, cells, known)
      if so_far.birds > birds { return :broken }
      if so_far.blanks > 0 { return :open }
      if so_far.birds == birds { :met } else { :broken }
    }
    :more(larger, smaller) => {
      (many, few) = (subtotal(larger, cells, known), subtotal(smaller, cells, known))
      if many.birds > few.birds and few.blanks == 0 { return :met }
      if many.birds <= few.birds and many.blanks == 0 { :broken } else { :open }
    }
  }
}
