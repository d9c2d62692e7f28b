// Whether some way of filling the cells after `counts` could still make the tally true. This and
// `tables_that_fit` share nothing with the code that makes the puzzles.
fn is_possible(tally: Tally, cells: [Cell], counts: [Int]) -> Bool {
  match tally {
    :total(group, birds) => {
      (so_far, is_full) = counted(group, cells, counts)
      so_far == birds or (so_far < birds and not is_full)
    }
    :more(larger, smaller) => {
      (so_far, is_full) = counted(larger, cells, counts)
      not is_full or so_far > counted(smaller, cells, counts).0
    }
  }
}

fn counted(group: Group, cells: [Cell], counts: [Int]) -> (Int, Bool) {
  var birds = 0
  for i, count in counts {
    if group.has(cells[i]) { birds += count }
  }

  (birds, not cells[counts.size..].any(cell => group.has(cell)))
}

// Tries every count in every cell, up to well past the largest that a puzzle has.
fn tables_that_fit(tallies: [Tally], cells: [Cell], counts: List<Int>) -> List<List<Int>> {
  if not tallies.all(tally => is_possible(tally, cells, counts)) { return [] }
  if counts.size == cells.size { return [counts] }
  var tables = List<List<Int>>()
  for count in 0..=12 {
    tables.append(tables_that_fit(tallies, cells, counts + [count]))
  }

  tables
}

// Finishing one total after another, the smallest first, rules out a wrong table much sooner.
fn quickest_order(puzzle: Puzzle) -> List<Cell> {
  var totals = List<List<Cell>>(), order = List<Cell>()
  for tally in puzzle.tallies {
    if tally is :total(group, _) { totals.push(puzzle.cells.filter(cell => group.has(cell))) }
  }

  totals.push(puzzle.cells)
  while totals.min_by(cells => cells.size) is some(smallest) {
    order.extend(smallest)
    totals =
      totals.map(cells => cells.filter(cell => not order.has(cell))).filter(cells => cells.size > 0)
  }

  order
}

test "trying every table finds only the answer" {
  set_time_limit(120s)
  puzzle = Voyage { route: each(Route.harbor, Route.coast), number: each(1..=6) }.puzzle()
  cells = quickest_order(puzzle)
  answer = cells.map(cell => Int(puzzle.answer[puzzle.cells.find(cell) else panic("no such cell")]))
  expect tables_that_fit(puzzle.tallies, cells, []) == [answer]
}

test "every route withholds most totals, and hears from the whole crew" {
  set_time_limit(120s)
  route = each(Route.harbor, Route.coast, Route.open_sea, Route.gale)
  puzzle = Voyage { route, number: each(1, 2, last_voyage) }.puzzle()
  expect puzzle.tallies.count(tally => tally is :total(..)) < route.shape.groups().size / 2
  expect puzzle.tallies.any(tally => tally is :more(..))
  expect puzzle.tallies.any(
    tally => tally is :total(Group { species: some(_), perch: none, .. }, _)
  )
  expect puzzle.tallies.any(
    tally => tally is :total(Group { species: none, perch: some(_), .. }, _)
  )
}

// A saved sheet names its voyage and doesn't hold the puzzle, so it would be wrong for a new one.
// This is only a quick look. test/every_voyage.stet fingerprints every tally of every voyage.
test "a voyage's puzzle doesn't change from one release to the next" {
  set_time_limit(120s)
  fingerprints = Route.all.map(route => {
    tallies =
      List.filled_by(4, n => Voyage { route, number: n + 1 }).flat_map(it => it.puzzle().tallies)
    (tallies.size, tallies.sum(tally => if tally is :total(_, birds) { Int(birds) } else { 0 }))
  })

  expect fingerprints == [(51, 388), (79, 433), (111, 635), (150, 977)]
}

test "each voyage's number can be typed, and no other" {
  for number in -5..=1005 {
    expect (read_number("{number}") else -9) == if 1 <= number <= 999 { number } else { -9 }
  }

  expect read_number(each(" 17 ", "017", "+17", "１７", "١٧")) == 17
}
