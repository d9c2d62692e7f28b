// What the slate's sums show about the blank boxes. It's given the tallies and the settled counts,
// and not the puzzle, so it has no answer to peek at.
import ./slate { Side, Slate }
import ./table { Cell }
import ./tally { Count, Tally, completes, fits }
import ./working { Sign, Step, Term, is_exceeded, limit, negated }

// The least and the most that one blank box can be. No sum may give it a most.
pub data Limits { at: Size, least: Int, most: Int? }

pub spec fn Limits.allow(self, count: Int) -> Bool {
  @least <= count and (@most is not some(most) or count <= most)
}

// The count to offer, if the least and the most meet.
pub fn Limits.offer(self) -> Count? {
  claim every count: Count { (result == count) == (@least == count and @most == count) }

  if @most == @least { Count.of(@least) } else { none }
}

// The most, unless 0 to 9 all meet it.
fn Limits.telling_most(self) -> Int? {
  most = try @most
  if most < 9 { most } else { none }
}

fn Limits.leave_no_count(self) -> Bool { @least > min(@most else 9, 9) }

// Gives words such as "is at least 4 and at most 6".
pub fn Limits.words(self) -> Text {
  if @offer() is some(count) { return "is {count}" }
  match @telling_most() {
    some(most) if @least > 0 => "is at least {@least} and at most {most}"
    some(most) => "is at most {most}"
    none => "is at least {@least}"
  }
}

pub type Finding = contradiction | limits(List<Limits>)

// The step's ceiling, and its floor if it has one, are each one of the sums, either way round.
pub spec fn is_on(slate: Slate, step: Step, tallies: [Tally]) -> Bool {
  is_a_sum(step.ceiling, slate, tallies)
    and (step.floor.is_empty() or is_a_sum(step.floor, slate, tallies))
}

spec fn is_a_sum(terms: [Term], slate: Slate, tallies: [Tally]) -> Bool {
  any side: Side {
    terms == slate.lines(side, tallies) or terms == negated(slate.lines(side, tallies))
  }
}

pub fn finding_from(slate: Slate, tallies: [Tally], cells: [Cell], known: [Count?]) -> Finding {
  require known.size == cells.size

  // Every table that fits the tallies and the settled counts is within the limits. If there's a
  // contradiction, each such table has a count above 9.
  claim every counts: List<Int> {
    if fits(tallies, cells, counts) and completes(known, counts) {
      match result {
        :limits(boxes) => every box in boxes {
          box.at < cells.size and known[box.at] is none and box.allow(counts[box.at])
        }
        :contradiction => any count in counts { count > 9 }
      }
    }
  }

  // Short of a contradiction, a count is offered whenever the sums are a step that settles it.
  claim every step: Step {
    if is_on(slate, step, tallies)
        and step.is_enough(tallies, cells, known)
        and known[step.target] is none
        and result is :limits(boxes) {
      any box in boxes { box.at == step.target and box.offer() is not none }
    }
  }

  // A sum is only read as an upper limit, so turning it round gives its lower one.
  (first, second) = (slate.lines(:first, tallies), slate.lines(:second, tallies))
  sums: [List<Term>] = [first, negated(first), second, negated(second)]
  if sums.any(terms => is_exceeded(terms, tallies, cells, known)) { return :contradiction }

  var boxes = List<Limits>()
  for at, count in known {
    invariant every step: Step {
      if is_on(slate, step, tallies)
          and step.is_enough(tallies, cells, known)
          and known[step.target] is none
          and step.target < at {
        any box in boxes { box.at == step.target and box.offer() is not none }
      }
    }

    if count is not none { continue }
    box = Limits {
      at,
      least: max(0, -(tightest(sums, -1, at, tallies, cells, known) else 0)),
      most: tightest(sums, 1, at, tallies, cells, known),
    }

    if box.leave_no_count() { return :contradiction }
    if box.least > 0 or box.telling_most() is not none { boxes.push(box) }
  }

  :limits(boxes)
}

// The lowest limit that any of the sums puts on a box, or with a sign of -1, on its negative.
fn tightest(
  sums: [List<Term>],
  sign: Sign,
  at: Size,
  tallies: [Tally],
  cells: [Cell],
  known: [Count?],
) -> Int? {
  require at < cells.size and known.size == cells.size

  sums.filter_map(terms => limit(terms, sign, at, tallies, cells, known)).min()
}
