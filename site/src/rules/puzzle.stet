// A set of tallies that determines its table. No other kind of Puzzle can be made.
import ./search { Search }
import ./table { Cell, Group, Shape }
import ./tally { Count, Tally, Total, completes, fits }
import ./working { Step, builds_on, stays_enough }

pub type Puzzle {
  pub readonly shape: Shape,
  pub readonly cells: List<Cell>,
  pub readonly tallies: List<Tally>,
  pub readonly answer: List<Count>,
  // The most tallies that one step of solving it may need.
  pub readonly reach: Int,
  // One way to solve it.
  steps: List<Step>,
}
  // The answer matches every tally exactly, and no other table of whole numbers does.
  claim fits(@tallies, @cells, as_ints(@answer))
  claim determines(@tallies, @cells, @answer)
  // Its cells and its tallies are those of a table of its shape.
  claim @shape.is_listed_by(@cells)
  claim every tally in @tallies { tally.can_be_shown(@shape) }
  // In whatever order the counts are found, one of its steps settles another.
  claim always_lead_on(@steps, @tallies, @cells, @answer)

pub spec fn as_ints(answer: [Count]) -> [Int] { answer.map(count => Int(count)) }

spec fn determines(tallies: [Tally], cells: [Cell], answer: [Count]) -> Bool {
  answer.size == cells.size and every counts: List<Int> {
    if fits(tallies, cells, counts) {
      every i in 0..cells.size { counts[i] == answer[i] }
    }
  }
}

spec fn always_lead_on(steps: [Step], tallies: [Tally], cells: [Cell], answer: [Count]) -> Bool {
  answer.size == cells.size and every known: List<Count?> {
    if completes(known, as_ints(answer)) and known.has(none) {
      lead_on(steps, tallies, cells, known)
    }
  }
}

spec fn lead_on(steps: [Step], tallies: [Tally], cells: [Cell], known: [Count?]) -> Bool {
  require known.size == cells.size

  any step in steps {
    step.is_enough(tallies, cells, known) and known[step.target] is none
  }
}

// Returns none unless the tallies can all be shown, are true of the answer, and lead to it step by
// step.
pub fn Puzzle.of(shape: Shape, tallies: [Tally], answer: [Count], reach: Int) -> Puzzle? {
  claim if result is some(puzzle) {
    puzzle.shape == shape and puzzle.tallies == tallies and puzzle.answer == answer
  }

  cells = shape.cells()
  if answer.size != cells.size { return none }
  if not tallies.all(tally => tally.can_be_shown(shape)) { return none }
  filled = answer.map(count => some(count))
  if not tallies.all(tally => tally.standing(cells, filled) == :met) { return none }
  steps = try solve(answer, tallies, cells, reach, [])
  Puzzle { shape, cells, tallies, answer, reach, steps }
}

// Withholds a tally, unless the rest can't be shown to determine the table without it. A total
// that's been withheld is called missing from then on.
pub fn Puzzle.withhold(edit self, tally: Tally) {
  claim @shape == old @shape and @cells == old @cells and @answer == old @answer
  claim @tallies == old @tallies or @tallies == (old @tallies).filter(other => other != tally)

  rest = @tallies.filter(other => other != tally)
  if solve(@answer, rest, @cells, @reach, @steps) is some(steps) {
    (@tallies, @steps) = (rest, steps)
  }
}

// Returns none if the group's total is missing.
pub fn Puzzle.total_of(self, group: Group) -> Total? {
  claim every birds: Total { (result == birds) == @tallies.has(:total(group, birds)) }

  for tally in @tallies {
    if tally is :total(counted, birds) and counted == group { return birds }
  }

  none
}

// Returns the easiest step that the search can find. It passes over a few sound steps that solving
// the puzzle may have relied on, so those are there to fall back on.
pub fn Puzzle.next_step(self, known: [Count?]) -> Step? {
  require known.size == @cells.size
  claim if completes(known, as_ints(@answer)) and known.has(none) { result is not none }
  claim if result is some(step) {
    step.is_enough(@tallies, @cells, known) and known[step.target] is none
  }

  if Search(@tallies, @cells, @answer).next_step(known, @reach) is some(step)
      and is_usable(step, @tallies, @cells, known) {
    return step
  }

  first_usable(@steps, @tallies, @cells, known)
}

fn is_usable(step: Step, tallies: [Tally], cells: [Cell], known: [Count?]) -> Bool {
  known[step.target] is none and step.settles(tallies, cells, known) is not none
}

fn first_usable(steps: [Step], tallies: [Tally], cells: [Cell], known: [Count?]) -> Step? {
  steps.first_where(step => is_usable(step, tallies, cells, known))
}

// Solves the table from nothing, and checks each step. Most of the steps that worked before a tally
// was withheld still do, and trying those first spares most of the searching.
fn solve(
  answer: [Count],
  tallies: [Tally],
  cells: [Cell],
  reach: Int,
  earlier: [Step],
) -> List<Step>? {
  require answer.size == cells.size
  claim if result is not none { determines(tallies, cells, answer) }
  claim if result is some(steps) { always_lead_on(steps, tallies, cells, answer) }

  search = Search(tallies, cells, answer)
  var known: List<Count?> = List.filled(cells.size, none), steps = List<Step>()
  while known.has(none) {
    invariant every i in 0..cells.size { known[i] is none or known[i] == answer[i] }
    invariant every counts: List<Int> {
      if fits(tallies, cells, counts) { completes(known, counts) }
    }

    // A player has either found all that these steps have, or can take one of them.
    invariant every found: List<Count?> {
      if completes(found, as_ints(answer)) {
        builds_on(found, known) or lead_on(steps, tallies, cells, found)
      }
    }

    step = first_usable(earlier, tallies, cells, known) else try search.next_step(known, reach)
    count = step.settles(tallies, cells, known) else panic("the search proposed a false step")
    if count != answer[step.target] { return none }
    prove every found: List<Count?> {
      if builds_on(found, known) { step.is_enough(tallies, cells, found) }
    } by {
      stays_enough(step, tallies, cells, known, found)
    }

    known[step.target] = answer[step.target]
    steps.push(step)
  }

  steps
}
