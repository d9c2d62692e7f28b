// Adding and subtracting tallies, and what that shows about one count. The puzzle's one answer and
// every hint both rest on the check here, so whatever proposes a sum needs no proof of its own.
import json { Json }
import ./table { Cell, Group }
import ./tally { Count, Tally, completes, fits, is_true }

part proofs/progressing
part proofs/working

pub type Sign = Int where it == -1 or it == 1
pub type Weight = Int where -1 <= it <= 1

// A tally that's added or subtracted.
pub data Term is Json { sign: Sign, tally: Tally }

pub fn Term.opposite(self) -> Term { Term { ..self, sign: -@sign } }

// How the term counts this cell. "A outnumbered B" is read as "A less B is at least 1".
pub fn Term.weight(self, cell: Cell) -> Weight {
  match @tally {
    :total(group, _) => if group.has(cell) { @sign } else { 0 }
    :more(larger, smaller) => {
      if larger.has(cell) == smaller.has(cell) { return 0 }
      if larger.has(cell) { @sign } else { -@sign }
    }
  }
}

pub fn Term.amount(self) -> Int {
  match @tally {
    :total(_, birds) => @sign * birds
    :more(_, _) => @sign
  }
}

// How many times a sum of terms counts this cell, once the overlaps have canceled.
pub fn weight_in(terms: [Term], cell: Cell) -> Int { terms.sum(term => term.weight(cell)) }

pub fn negated(terms: [Term]) -> List<Term> { terms.map(term => term.opposite()) }

// A total can go either way, but only subtracting a comparison gives an upper limit.
fn is_upper_limit(term: Term) -> Bool { term.tally is :total(..) or term.sign < 0 }

// Returns the most that the blank cells can come to, each times its weight. It's none unless every
// blank but the target has a weight of zero or more, so that none of them can make room for it.
fn most_left(terms: [Term], target: Size, cells: [Cell], known: [Count?]) -> Int? {
  require target < cells.size and known.size == cells.size
  claim (result is not none) == leaves_no_room(terms, target, cells, known)
  claim if result is some(most) { most == left_over(terms, target, cells, known, cells.size) }
  claim if result is some(most) {
    every counts: List<Int> {
      if completes(known, counts)
          and weighed(terms, cells, counts, cells.size) <= terms.sum(term => term.amount()) {
        weight_in(terms, cells[target]) * counts[target] <= most
      }
    }
  }

  var settled = 0
  for i, cell in cells {
    invariant terms.sum(term => term.amount()) - settled
      == left_over(terms, target, cells, known, i)
    invariant every counts: List<Int> {
      if completes(known, counts) {
        weighed(terms, cells, counts, i)
          >= settled + if target < i { weight_in(terms, cells[target]) * counts[target] } else { 0 }
      }
    }

    if i == target { continue }
    weight = weight_in(terms, cell)
    if known[i] is some(count) { settled += weight * count } else if weight < 0 { return none }
  }

  terms.sum(term => term.amount()) - settled
}

// Why one count has to be what it is. The ceiling counts it and limits it from above, and the floor
// subtracts it and so limits it from below. A count of zero needs no floor.
pub data Step { target: Size, ceiling: List<Term>, floor: List<Term> }

// Returns the target's count, if the step really does leave it only one.
pub fn Step.settles(self, tallies: [Tally], cells: [Cell], known: [Count?]) -> Int? {
  require known.size == cells.size
  claim if result is some(count) {
    @target < cells.size and every counts: List<Int> {
      if fits(tallies, cells, counts) and completes(known, counts) { counts[@target] == count }
    }
  }

  // It only returns none for a step that falls short, or where nothing fits at all.
  claim if result is not none { @is_enough(tallies, cells, known) }
  claim every counts: List<Int> {
    if fits(tallies, cells, counts)
        and completes(known, counts)
        and @is_enough(tallies, cells, known) {
      result is not none
    }
  }

  if @target >= cells.size { return none }
  most = try limit(@ceiling, 1, @target, tallies, cells, known)
  least = if @floor.is_empty() { 0 } else { -try limit(@floor, -1, @target, tallies, cells, known) }
  if most == least { most } else { none }
}

// Returns the most that the target can be, or with a sign of -1, the most that its negative can be.
pub fn limit(
  terms: [Term],
  sign: Sign,
  target: Size,
  tallies: [Tally],
  cells: [Cell],
  known: [Count?],
) -> Int? {
  require target < cells.size and known.size == cells.size
  claim (result is not none) == gives_limit(terms, sign, target, tallies, cells, known)
  claim if result is some(most) { most == limit_given(terms, sign, target, cells, known) }
  claim if result is some(most) {
    every counts: List<Int> {
      if fits(tallies, cells, counts) and completes(known, counts) { sign * counts[target] <= most }
    }
  }

  if not terms.all(term => tallies.has(term.tally) and is_upper_limit(term)) { return none }
  times = sign * weight_in(terms, cells[target])
  if times <= 0 { return none }
  most = try most_left(terms, target, cells, known)
  prove every counts: List<Int> {
    if fits(tallies, cells, counts) {
      weighed(terms, cells, counts, cells.size) <= terms.sum(term => term.amount())
    }
  } by {
    sum_is_limited(terms, cells, counts)
  }

  most.floor_div(times)
}

// Whether every blank cancels from the sum, and the settled counts come to more than it allows.
pub fn is_exceeded(terms: [Term], tallies: [Tally], cells: [Cell], known: [Count?]) -> Bool {
  require known.size == cells.size
  claim if result {
    every counts: List<Int> {
      not (fits(tallies, cells, counts) and completes(known, counts))
    }
  }

  if not terms.all(term => tallies.has(term.tally) and is_upper_limit(term)) { return false }
  var settled = 0
  for i, cell in cells {
    invariant every counts: List<Int> {
      if completes(known, counts) { weighed(terms, cells, counts, i) == settled }
    }

    weight = weight_in(terms, cell)
    if known[i] is some(count) { settled += weight * count } else if weight != 0 { return false }
  }

  prove every counts: List<Int> {
    if fits(tallies, cells, counts) {
      weighed(terms, cells, counts, cells.size) <= terms.sum(term => term.amount())
    }
  } by {
    sum_is_limited(terms, cells, counts)
  }

  settled > terms.sum(term => term.amount())
}
