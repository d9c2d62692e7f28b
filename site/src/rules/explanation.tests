import random
import ./helpers { a_over_b, cells, minus, plus, rigging, yellow }
import ./table { Group }
import ./voyage { Route, Voyage }

fn written(step: Step, monday: List<Count?>) -> List<Text> {
  explain(step, cells, monday + [1, 1, 1, 1]).columns.map(
    column => "[{column.settled.map(birds => "{birds}").join(" ")}] {column.expression()} {column.relation.words} {column.remainder()}. {column.conclusion()}"
  )
}

test "an exact sum is one column, in which a subtracted count is added back" {
  terms = [minus(rigging(2)), plus(yellow(3))]
  expect written(Step { target: 1, ceiling: terms, floor: negated(terms) }, [none, none, 1, none])
    == ["[-1] A is 2. So A is 2."]
}

test "a squeeze is two columns, and half a bird rounds inward" {
  step = Step { target: 0, ceiling: [plus(rigging(3))], floor: [minus(yellow(4)), minus(a_over_b)] }
  expect written(step, [none, none, none, none]) == [
    "[] A + B is at most 3. No count is below zero, so A is at most 3.",
    "[] 2A is at least 5. Counts are whole, so A is at least 3.",
  ]
}

test "a total that's used up leaves zero" {
  step = Step { target: 2, ceiling: [plus(rigging(2))], floor: [] }
  expect written(step, [2, none, none, none]) == ["[2] A is at most 0. So A is 0."]
}

fn feet(slate: Slate, monday: List<Count?>) -> List<Text> {
  explain_slate(slate, [yellow(3), rigging(2), a_over_b], cells, monday + [1, 1, 1, 1]).columns
    .filter(column => not column.terms.is_empty())
    .map(column => column.foot())
}

test "the slate's sums share their letters, and a blank that cancels in both has none" {
  blank: List<Count?> = [none, none, none, none]
  first: List<Term> = [minus(yellow(3)), plus(rigging(2))]
  expect feet(Slate { first }, blank) == ["−a + b is −1"]
  expect feet(Slate { first, second: [minus(a_over_b), minus(a_over_b)] }, blank)
    == ["−b + c is −1", "−2a + 2b is at most −2"]
  expect feet(Slate { second: [plus(a_over_b), plus(rigging(2))] }, [none, none, 0, none])
    == ["2a − b is at least 3"]
}

test "a sum with no blanks says so only if it's true" {
  slate = Slate { first: [plus(yellow(3))], second: [each(plus(a_over_b), minus(a_over_b))] }
  nothing = "Nothing is blank in this sum."
  expect feet(slate, [2, 1, none, none]) == [nothing, nothing]
  expect feet(slate, [3, 1, none, none]) == ["0 is −1", nothing]
  expect feet(slate, [1, 1, none, none])
    == ["0 is 1", if slate.second[0].sign > 0 { "0 is at least 1" } else { "0 is at most −1" }]
}

test "a line that isn't one of the tallies is left out of the working" {
  expect feet(Slate { first: [plus(yellow(7)), plus(rigging(2))] }, [none, none, none, none])
    == ["a + b is 2"]
}

test "the letters go by day, species and perch, and on past z" {
  all = Route.gale.shape.cells()
  everything = Tally.total(Group {}, 80)
  worked = explain_slate(Slate { first: [plus(everything)] }, [everything], all, all.map(_ => none))
  expect worked.columns[0].foot()
    .ends_with("y + z + aa + ab + ac + ad + ae + af + ag + ah + ai + aj is 80")
  expect worked.letters.get(Cell { species: :yellow, perch: :cargo, day: :monday }) == "b"
  expect worked.letters.get(Cell { species: :redstart, perch: :rigging, day: :monday }) == "d"
  expect worked.letters.get(Cell { species: :yellow, perch: :crane, day: :wednesday }) == "aa"
}

// Reads a foot as a player would, with a count in the place of each letter.
fn holds(foot: Str, counts: Map<Text, Int>) -> Bool {
  (left, some(right)) = foot.replace("−", "-").cut_text(" is ") else panic("it's no foot")
  var birds = 0
  for part in left.replace("- ", "-").replace("+ ", "").words() {
    at = part.bytes.find_where(byte => byte is 'a'..='z') else panic("it has no letter")
    times = if part[..at] is "" | "-" { "{part[..at]}1" } else { "{part[..at]}" }
    birds += (times.to_int() else panic("it's no number")) * counts[part[at..]]
  }

  figure = right.words().list().last()?.to_int() else panic("it's no number")
  if right.starts_with("at least") { return birds >= figure }
  if right.starts_with("at most") { birds <= figure } else { birds == figure }
}

test "while the entries are right, every foot is true of the answer" {
  set_time_limit(120s)
  route = each(Route.all)
  puzzle = Voyage { route, number: 2 }.puzzle()
  var rng = random.new(Int(route)), slate = Slate {}
  for round in 0..300 {
    if round % 20 == 0 { slate = Slate {} }
    tally = puzzle.tallies[rng.below(puzzle.tallies.size)]
    term = if rng.chance(0.5) { plus(tally) } else { minus(tally) }
    slate = slate.after(:put(Side.all[rng.below(2)], term))
    known = puzzle.answer.map(count => if rng.chance(0.4) { some(count) } else { none })
    worked = explain_slate(slate, puzzle.tallies, puzzle.cells, known)
    var counts = Map<Text, Int>()
    for i, cell in puzzle.cells {
      if worked.letters.get(cell) is some(letter) { counts[letter] = puzzle.answer[i] }
    }

    for column in worked.columns {
      expect column.foot() == "Nothing is blank in this sum." or holds(column.foot(), counts)
    }
  }
}
