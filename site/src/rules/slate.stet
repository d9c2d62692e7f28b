// The two sums of tallies that the player keeps on a sheet, and what may go into them.
import json { Json }
import ./table { Group }
import ./tally { Tally }
import ./working { Sign, Term }

const most_lines = 8

// A comparison only gives a limit, and limits that point opposite ways add up to nothing.
fn has_comparison(lines: [Term], sign: Int) -> Bool {
  lines.any(line => line.tally is :more(..) and line.sign == sign)
}

pub type Sum = List<Term>
  where it.size <= most_lines and not (has_comparison(it, 1) and has_comparison(it, -1))

pub table Side | label: Str {
  first        | "First sum"
  second       | "Second sum"
}

pub data Slate is Json { first: Sum = [], second: Sum = [] }

pub fn Slate.sum(self, side: Side) -> Sum {
  match side {
    :first => @first
    :second => @second
  }
}

// A save may have been written by hand, so a line only counts if it's one of the voyage's tallies.
pub fn Slate.lines(self, side: Side, tallies: [Tally]) -> List<Term> {
  @sum(side).filter(line => tallies.has(line.tally))
}

pub table Refusal | reason: Str {
  count           | "A count can't go in a sum. Pick a total or a comparison."
  photograph      | "A photograph can't go in a sum. It already counts as settled."
  missing_total   | "A missing total can't go in a sum, even if you've jotted it."
  full            | "A sum holds eight lines at most."
  mixed           | "A sum's comparisons must be all added or all subtracted."
}

// The tally that selecting a spot picks. It fails with the reason if there's none that can go in.
pub fn total_at(spot: Group, tallies: [Tally]) -> Tally {
  claim succeeds
    == (spot.cell() is none
      and any tally in tallies { tally is :total(group, _) and group == spot })
  claim if succeeds {
    tallies.has(result) and result is :total(group, _) and group == spot
  }

  match (tallies.first_where(tally => tally is :total(group, _) and group == spot), spot.cell()) {
    (some(total), none) => total
    (some(_), some(_)) => fail Refusal.photograph
    (none, some(_)) => fail Refusal.count
    (none, none) => fail Refusal.missing_total
  }
}

// Canceling a line is never refused, since it only makes the sum shorter.
pub fn refusal_of(term: Term, lines: [Term]) -> Refusal? {
  if lines.has(term.opposite()) { return none }
  if term.tally is :more(..) and has_comparison(lines, -term.sign) { return :mixed }
  if lines.size >= most_lines { :full } else { none }
}

// Another tab may have changed the slate, so removing and wiping say what the player had seen.
pub type SlateChange = put(Side, Term) | remove(Side, at: Size, seen: Term) | wipe(seen: Slate)

pub fn Slate.after(self, change: SlateChange) -> Slate {
  // The other sum stays, and so does a slate that the player hasn't seen.
  claim match change {
    :put(side, _) | :remove(side, _, _) => every other: Side {
      other == side or result.sum(other) == @sum(other)
    }
    :wipe(seen) => result == if self == seen { Slate {} } else { self }
  }

  // A refusal changes nothing. Otherwise a term cancels one line, or else becomes the last.
  claim if change is :put(side, term) {
    spec (before, now) = (@sum(side), result.sum(side))
    if before.has(term.opposite()) {
      any at in 0..before.size {
        before[at] == term.opposite() and now == before[..at] + before[at + 1..]
      }
    } else if before.size == 8 or any line in before {
      line.tally is :more(..) and term.tally is :more(..) and line.sign != term.sign
    } {
      now == before
    } else {
      now == before + [term]
    }
  }

  // Removing takes away one line like the one that was seen, if there still is one.
  claim if change is :remove(side, _, seen) {
    spec (before, now) = (@sum(side), result.sum(side))
    if before.has(seen) {
      any at in 0..before.size {
        before[at] == seen and now == before[..at] + before[at + 1..]
      }
    } else {
      now == before
    }
  }

  match change {
    :put(side, term) => @with_sum(side, with_term(@sum(side), term))
    :remove(side, at, seen) => {
      lines = @sum(side)
      found = if lines.get(at) == seen { at } else { lines.find(seen) else return self }
      @with_sum(side, without_line(lines, found))
    }
    :wipe(seen) => if self == seen { Slate {} } else { self }
  }
}

fn Slate.with_sum(self, side: Side, lines: Sum) -> Slate {
  match side {
    :first => Slate { ..copy self, first: lines }
    :second => Slate { ..copy self, second: lines }
  }
}

fn with_term(lines: Sum, term: Term) -> Sum {
  if lines.find_last_where(line => line == term.opposite()) is some(at) {
    return without_line(lines, at)
  }

  if refusal_of(term, lines) is none { lines + [term] } else { lines }
}

fn without_line(lines: Sum, at: Size) -> Sum {
  require at < lines.size

  lines[..at] + lines[at + 1..]
}
