// Makes all 3,996 voyages, finishes each by its hints, works each hint on the slate too, jots its
// missing totals, and checks that none has changed.
import codec
import json
import parallel
import sha256
import /site/src/rules/explanation { Column, explain }
import /site/src/rules/hint { hint_for }
import /site/src/rules/limits { finding_from }
import /site/src/rules/progress { is_solved, settled_counts }
import /site/src/rules/puzzle { Puzzle }
import /site/src/rules/sheet { Jotting, Sheet, figure_after }
import /site/src/rules/slate { Side, Slate, total_at }
import /site/src/rules/tally { Count, subtotal }
import /site/src/rules/voyage { Route, Voyage }

// How many counts a route has, the most tallies that a step may need, and its puzzles' fingerprint.
// A saved sheet names its voyage and doesn't hold the puzzle, so a change that gives a new
// fingerprint would spoil people's saved games.
table promised(route: Route) -> (Int, Int, Str) {
  :harbor   => (12, 2, "b8f913f505e43f46aae58d1ba78aa1a7509d2819946f09116122b4ef803e745b")
  :coast    => (18, 2, "1fbe64b991fb16fded14159e1e28c5033fbbac999d203cf46e4021d4472693ab")
  :open_sea => (27, 3, "93f259c823b8492b6902b5a897ce4d8d09409baddf60b1715a5bc4b61a847fa0")
  :gale     => (36, 4, "08433c5b4b07e0f2a495af462d0680cf53234aab6c506581f6e974b0a71113d7")
}

data Fault { reason: Text }

fn main() -> u8 {
  var has_failed = false
  for route in Route.all {
    check_route(route) catch fault {
      Console.print("{route.label}: {fault.reason}")
      has_failed = true
    }
  }

  if has_failed { 1 } else { 0 }
}

fn check_route(route: Route) {
  (counts, reach, fingerprint) = promised(route)
  puzzles = parallel.filled_by(999, n => {
    puzzle = Voyage { route, number: n + 1 }.puzzle()
    check_puzzle(puzzle, counts, reach) catch fault {
      fail Fault { reason: "voyage {n + 1} {fault.reason}" }
    }

    written_out(puzzle)
  })

  if Set.of(puzzles).size != puzzles.size { fail Fault { reason: "two voyages are the same" } }
  found = codec.hex(sha256.sha256(puzzles.join("\n\n")))
  if found != fingerprint {
    fail Fault { reason: "a puzzle has changed, to give {found}" }
  }
}

fn check_puzzle(puzzle: Puzzle, counts: Int, reach: Int) {
  if puzzle.cells.size != counts { fail Fault { reason: "is the wrong size" } }
  if 2 * puzzle.tallies.count(tally => tally is :total(..)) >= puzzle.shape.groups().size {
    fail Fault { reason: "doesn't withhold most of its totals" }
  }

  var sheet = Sheet()
  loop {
    known = settled_counts(puzzle, sheet)
    if is_solved(puzzle, known) { break }
    some(:deduction(step, count)) = hint_for(puzzle, known)
      else fail Fault { reason: "has no hint" }
    if known[step.target] is not none { fail Fault { reason: "has a hint for a settled count" } }

    columns = explain(step, puzzle.cells, known).columns
    if columns.sum(column => column.terms.size) > reach {
      fail Fault { reason: "has a hint with too many tallies" }
    }

    if not columns.all(column => column.conclusion().ends_with(" {count}.")) {
      fail Fault { reason: "has a hint whose working doesn't give its count" }
    }

    if offer_from(columns, puzzle, known, step.target) != count {
      fail Fault { reason: "has a hint whose tallies don't give its count on the slate" }
    }

    sheet.enter(puzzle.cells[step.target], count)
  }

  check_jottings(puzzle)
}

// Copies each column of a hint into a sum, apart from any line that can't be picked.
fn offer_from(columns: [Column], puzzle: Puzzle, known: [Count?], target: Size) -> Count? {
  var slate = Slate {}
  for i, column in columns {
    for term in column.terms {
      if term.tally is :total(group, _) {
        _ = total_at(group, puzzle.tallies) catch _ { continue }
      }

      slate = slate.after(:put(Side.all[i], term))
    }
  }

  :limits(boxes) = finding_from(slate, puzzle.tallies, puzzle.cells, known) else return none
  (try boxes.first_where(box => box.at == target)).offer()
}

// A player who works out a missing total has to be able to type it in its place.
fn check_jottings(puzzle: Puzzle) {
  filled = puzzle.answer.map(count => some(count))
  for group in puzzle.shape.groups() {
    if group.cell() is not none or puzzle.total_of(group) is not none { continue }
    birds = subtotal(group, puzzle.cells, filled).birds
    var typed: Jotting? = none
    for digit in "{birds}".bytes { typed = figure_after(typed, digit - '0', group) }
    if (typed else -1) != birds {
      fail Fault { reason: "has a missing total of {birds} that can't be jotted" }
    }
  }
}

// Every count and every tally, by the names that they're saved under. Their order doesn't matter to
// a saved sheet, so the lines are sorted.
fn written_out(puzzle: Puzzle) -> Text {
  var lines = puzzle.tallies.map(tally => match tally {
    :total(group, birds) => "{json.encode(group)} = {birds}"
    :more(larger, smaller) => "{json.encode(larger)} > {json.encode(smaller)}"
  })

  for i, cell in puzzle.cells { lines.push("{json.encode(cell)} has {puzzle.answer[i]}") }
  lines.sorted().join("\n")
}
