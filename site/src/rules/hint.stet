// Chooses the next thing to tell a player who's stuck.
import ./limits { finding_from, is_on }
import ./puzzle { Puzzle, as_ints }
import ./slate { Slate }
import ./tally { Count, completes }
import ./working { Step }

pub type Hint = mistake(target: Size) | deduction(step: Step, count: Int)

// A wrong entry comes first, since nothing can be soundly worked out from it.
pub fn hint_for(puzzle: Puzzle, known: [Count?]) -> Hint? {
  require known.size == puzzle.cells.size

  // It never blames a right entry, and never gives a wrong count.
  claim if result is some(:mistake(at)) {
    at < known.size and known[at] is some(entry) and entry != puzzle.answer[at]
  }

  claim if result is some(:deduction(step, count)) {
    step.target < known.size and count == puzzle.answer[step.target]
  }

  // Its step is enough to settle that count.
  claim if result is some(:deduction(step, _)) {
    step.is_enough(puzzle.tallies, puzzle.cells, known)
  }

  // It never passes over a wrong entry.
  claim if result is not some(:mistake(_)) { completes(known, as_ints(puzzle.answer)) }

  // There's a hint until the table is finished, and it's never for a count that's already settled.
  claim (result is none) == every i in 0..known.size { known[i] == puzzle.answer[i] }
  claim if result is some(:deduction(step, _)) { known[step.target] is none }

  for at, count in known {
    if count is some(entry) and entry != puzzle.answer[at] { return :mistake(at) }
  }

  step = try puzzle.next_step(known)
  :deduction(step, try step.settles(puzzle.tallies, puzzle.cells, known))
}

pub fn Hint.target(self) -> Size {
  match self {
    :mistake(target) => target
    :deduction(step, _) => step.target
  }
}

// The count that a hint works out is offered by a slate that has the hint's sums.
pub proof fn the_slate_can_work_a_hint(puzzle: Puzzle, known: [Count?], slate: Slate) {
  require known.size == puzzle.cells.size
  claim if hint_for(puzzle, known) is some(:deduction(step, count))
      and is_on(slate, step, puzzle.tallies) {
    finding_from(slate, puzzle.tallies, puzzle.cells, known) is :limits(boxes)
      and any box in boxes { box.at == step.target and box.offer() == count }
  }
}
