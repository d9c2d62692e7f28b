// A set of tallies that determines its table. No other kind of Puzzle can be made.
import ./search { Search }
import ./table { Cell, Group, Shape }
import ./tally { Count, Tally, Total, completes, fits }

pub type Puzzle {
  pub readonly shape: Shape,
  pub readonly cells: List<Cell>,
  pub readonly tallies: List<Tally>,
  pub readonly answer: List<Count>,
  // The most tallies that one step of solving it may need.
  pub readonly reach: Int,
}
  // The answer matches every tally exactly, and no other table of whole numbers does.
  claim fits(@tallies, @cells, as_ints(@answer))
  claim determines(@tallies, @cells, @answer)

pub spec fn as_ints(answer: [Count]) -> [Int] { answer.map(count => Int(count)) }

spec fn determines(tallies: [Tally], cells: [Cell], answer: [Count]) -> Bool {
  answer.size == cells.size and every counts: List<Int> {
    if fits(tallies, cells, counts) {
      every i in 0..cells.size { counts[i] == answer[i] }
    }
  }
}

// Returns none unless the tallies are all true of the answer, and lead to it step by step.
pub fn Puzzle.of(shape: Shape, tallies: [Tally], answer: [Count], reach: Int) -> Puzzle? {
  claim if result is some(puzzle) { puzzle.tallies == tallies and puzzle.answer == answer }

  cells = shape.cells()
  if answer.size != cells.size { return none }
  filled = answer.map(count => some(count))
  prove completes(filled, as_ints(answer))
  if not tallies.all(tally => tally.standing(cells, filled) == :met) { return none }
  if not leads_to(answer, tallies, cells, reach) { return none }
  Puzzle { shape, cells, tallies, answer, reach }
}

// Withholds a tally, unless the rest can't be shown to determine the table without it.
pub fn Puzzle.withhold(edit self, tally: Tally) {
  claim @answer == old @answer
  claim @tallies == old @tallies or @tallies == (old @tallies).filter(other => other != tally)

  rest = @tallies.filter(other => other != tally)
  if leads_to(@answer, rest, @cells, @reach) { @tallies = rest }
}

// Returns none if the group's total is withheld.
pub fn Puzzle.total_of(self, group: Group) -> Total? {
  for tally in @tallies {
    if tally is :total(counted, birds) and counted == group { return birds }
  }

  none
}

// Solves the table from nothing, and checks each step that the search proposes.
fn leads_to(answer: [Count], tallies: [Tally], cells: [Cell], reach: Int) -> Bool {
  require answer.size == cells.size
  claim if result { determines(tallies, cells, answer) }

  search = Search(tallies, cells, answer)
  var known: List<Count?> = List.filled(cells.size, none)
  while known.has(none) {
    invariant known.size == cells.size
    invariant every i in 0..cells.size { known[i] is none or known[i] == answer[i] }
    invariant every counts: List<Int> {
      if fits(tallies, cells, counts) { completes(known, counts) }
    }

    step = search.next_step(known, reach) else return false
    count = step.settles(tallies, cells, known) else panic("the search proposed a false step")
    if count != answer[step.target] { return false }
    known[step.target] = answer[step.target]
  }

  true
}
