// Looks for the shortest sum of tallies that settles some blank count. It peeks at the answer to
// see which sums are worth trying, but a step that it finds has to stand without that.
import ./table { Cell }
import ./tally { Count, Tally }
import ./working { Step, Term, negated }

// An exact sum cancels every other blank. The others may leave some, if those are really zero.
type Aim = exact | ceiling | floor

// A tally, with what the search needs of it worked out beforehand.
data Clue {
  tally: Tally,
  // The cells that it counts, each with its weight.
  weights: List<(Size, Int)>,
  // By how much more than one the larger side of a comparison leads. It's zero for a total.
  slack: Int,
}

fn Clue.new(tally: Tally, cells: [Cell], answer: [Count]) -> Clue {
  term = Term { sign: 1, tally }
  var weights = List<(Size, Int)>(), slack = -term.amount()
  for i, cell in cells {
    weight = term.weight(cell)
    if weight != 0 { weights.push((i, weight)) }
    slack += weight * answer[i]
  }

  Clue { tally, weights, slack }
}

pub type Search {
  answer: List<Count>,
  clues: List<Clue>,
  // For each cell, the clues that count it, each with its weight there.
  clues_at: List<List<(Size, Int)>>,
}

pub fn Search.new(tallies: [Tally], cells: [Cell], answer: [Count]) -> Search {
  clues = tallies.map(tally => Clue(tally, cells, answer))
  var clues_at = List.filled(cells.size, List<(Size, Int)>())
  for index, clue in clues {
    for (cell, weight) in clue.weights { clues_at[cell].push((index, weight)) }
  }

  Search { answer, clues, clues_at }
}

// A sum that's being built, one term at a time.
data Draft {
  aim: Aim,
  target: Size,
  terms: List<(Size, Int)> = [],
  weights: List<Int>,
  slack: Int = 0,
}

// Returns a step that uses as few tallies as any does, and no more than `reach` of them.
pub fn Search.next_step(self, known: [Count?], reach: Int) -> Step? {
  var blanks = List<Size>()
  for i, count in known {
    if count is none { blanks.push(i) }
  }

  for size in 1..=reach {
    for target in blanks {
      if @step_for(target, blanks, size) is some(step) { return step }
    }
  }

  none
}

fn Search.step_for(self, target: Size, blanks: [Size], size: Int) -> Step? {
  if @shortest(:exact, target, blanks, size) is some(terms) {
    return Step { target, ceiling: terms, floor: negated(terms) }
  }

  if @answer[target] == 0 {
    return Step { target, ceiling: try @shortest(:ceiling, target, blanks, size), floor: [] }
  }

  ceiling = try @shortest(:ceiling, target, blanks, size - 1)
  Step { target, ceiling, floor: try @shortest(:floor, target, blanks, size - ceiling.size) }
}

fn Search.shortest(self, aim: Aim, target: Size, blanks: [Size], size: Int) -> List<Term>? {
  var draft = Draft { aim, target, weights: List.filled(@answer.size, 0) }
  for room in 1..=size {
    if @finish(edit draft, blanks, room) {
      return draft.terms.map(((index, sign)) => Term { sign, tally: @clues[index].tally })
    }
  }

  none
}

// Tries to finish the draft with `room` more terms. Whatever finishes it has to mend its first
// flaw, so trying only the clues that do misses nothing.
fn Search.finish(self, edit draft: Draft, blanks: [Size], room: Int) -> Bool {
  (cell, direction) = @flaw(draft, blanks) else return true
  if room == 0 { return false }
  for (index, weight) in @clues_at[cell] {
    sign = direction * weight
    clue = @clues[index]
    if clue.tally is :more(..) and (sign > 0 or draft.aim == :exact) { continue }
    if draft.terms.has((index, -sign)) { continue }

    draft.terms.push((index, sign))
    draft.shift(clue, sign, 1)
    if @finish(edit draft, blanks, room - 1) { return true }
    draft.shift(clue, sign, -1)
    _ = draft.terms.pop()
  }

  false
}

// Counts a term in, or with `times` of -1, takes it out again.
fn Draft.shift(edit self, clue: Clue, sign: Int, times: Int) {
  for (cell, weight) in clue.weights { @weights[cell] += times * sign * weight }
  @slack += times * clue.slack
}

// Returns a cell whose weight has to change, and whether that's up or down.
fn Search.flaw(self, draft: Draft, blanks: [Size]) -> (Size, Int)? {
  direction = if draft.aim == :floor { -1 } else { 1 }
  if direction * draft.weights[draft.target] <= draft.slack { return (draft.target, direction) }
  for cell in blanks {
    weight = draft.weights[cell]
    if weight == 0 or cell == draft.target { continue }
    if weight < 0 { return (cell, 1) }
    if draft.aim == :exact or @answer[cell] > 0 { return (cell, -1) }
  }

  none
}
