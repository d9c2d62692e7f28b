// Why a step that once settled its count still does, when more counts are known.
part of working

// What a sum leaves for its target, once the settled ones of the first `size` counts are taken off.
spec fn left_over(terms: [Term], target: Int, cells: [Cell], known: [Count?], size: Int) -> Int {
  require 0 <= size <= cells.size and known.size == cells.size

  if size == 0 { return terms.sum(term => term.amount()) }
  last = size - 1
  taken = if last != target and known[last] is some(count) {
    weight_in(terms, cells[last]) * count
  } else {
    0
  }

  left_over(terms, target, cells, known, last) - taken
}

spec fn leaves_no_room(terms: [Term], target: Int, cells: [Cell], known: [Count?]) -> Bool {
  require known.size == cells.size

  every i in 0..cells.size {
    i == target or known[i] is not none or weight_in(terms, cells[i]) >= 0
  }
}

spec fn gives_limit(
  terms: [Term],
  sign: Int,
  target: Int,
  tallies: [Tally],
  cells: [Cell],
  known: [Count?],
) -> Bool {
  require 0 <= target < cells.size and known.size == cells.size

  (every term in terms { tallies.has(term.tally) and is_upper_limit(term) })
    and sign * weight_in(terms, cells[target]) > 0
    and leaves_no_room(terms, target, cells, known)
}

spec fn limit_given(terms: [Term], sign: Int, target: Int, cells: [Cell], known: [Count?]) -> Int {
  require 0 <= target < cells.size and known.size == cells.size

  times = sign * weight_in(terms, cells[target])
  if times > 0 {
    left_over(terms, target, cells, known, cells.size).floor_div(times)
  } else {
    0
  }
}

// The step's ceiling comes down to its floor.
pub spec fn Step.is_enough(self, tallies: [Tally], cells: [Cell], known: [Count?]) -> Bool {
  require known.size == cells.size

  @target < cells.size
    and gives_limit(@ceiling, 1, @target, tallies, cells, known)
    and (@floor.is_empty() or gives_limit(@floor, -1, @target, tallies, cells, known))
    and limit_given(@ceiling, 1, @target, cells, known)
      <= if @floor.is_empty() { 0 } else { -limit_given(@floor, -1, @target, cells, known) }
}

// `later` has all the counts that `known` has, and perhaps more.
pub spec fn builds_on(later: [Count?], known: [Count?]) -> Bool {
  later.size == known.size and every i in 0..known.size { known[i] is none or later[i] == known[i] }
}

pub proof fn stays_enough(
  step: Step,
  tallies: [Tally],
  cells: [Cell],
  known: [Count?],
  later: [Count?],
) {
  require known.size == cells.size and builds_on(later, known)
  require step.is_enough(tallies, cells, known)
  claim step.is_enough(tallies, cells, later)

  // The ceiling can only come down, and the floor can only go up.
  limit_tightens(step.ceiling, 1, step.target, cells, known, later)
  if not step.floor.is_empty() {
    limit_tightens(step.floor, -1, step.target, cells, known, later)
  }
}

proof fn limit_tightens(
  terms: [Term],
  sign: Int,
  target: Int,
  cells: [Cell],
  known: [Count?],
  later: [Count?],
) {
  require 0 <= target < cells.size and known.size == cells.size and builds_on(later, known)
  require leaves_no_room(terms, target, cells, known)
  claim limit_given(terms, sign, target, cells, later)
    <= limit_given(terms, sign, target, cells, known)

  less_is_left(terms, target, cells, known, later, cells.size)
}

proof fn less_is_left(
  terms: [Term],
  target: Int,
  cells: [Cell],
  known: [Count?],
  later: [Count?],
  size: Int,
) {
  require 0 <= size <= cells.size and known.size == cells.size and builds_on(later, known)
  require leaves_no_room(terms, target, cells, known)
  claim left_over(terms, target, cells, later, size) <= left_over(terms, target, cells, known, size)

  if size > 0 { less_is_left(terms, target, cells, known, later, size - 1) }
}
