import random
import ./helpers { a_over_b, cells, minus, plus, rigging, yellow }
import ./voyage { Route, Voyage }

fn said(first: [Term], second: [Term] = [], b: Count? = none, a: Count? = none) -> List<Text> {
  tallies = (first + second).map(term => term.tally)
  match finding_from(Slate { first, second }, tallies, cells, [a, b, none, none, 1, 1, 1, 1]) {
    :contradiction => ["contradiction"]
    :limits(boxes) => boxes.map(box => "{"abcd"[box.at..box.at + 1]} {box.words()}")
  }
}

test "a box is limited only where no other blank can make room for it" {
  expect said([plus(yellow(2)), plus(rigging(3))])
    == ["a is at most 2", "b is at most 5", "c is at most 5"]
  expect said([plus(yellow(5)), minus(rigging(3))]) == ["b is at least 2"]
  expect said([minus(yellow(5)), plus(rigging(3))]) == ["b is at least 2"]
  expect said([plus(yellow(4)), plus(a_over_b)]) == ["a is at least 3"]
  expect said([plus(rigging(4)), plus(a_over_b)]) == []
}

test "each box gets the tightest limits from either sum, and nothing more is worked out" {
  expect said([plus(yellow(5))], [plus(rigging(3))])
    == ["a is at most 3", "b is at most 5", "c is at most 3"]
  expect said([plus(rigging(6))], [plus(a_over_b)], b: 3)
    == ["a is at least 4 and at most 6", "c is at most 6"]
  expect said([plus(rigging(4))], [plus(a_over_b)], b: 3) == ["a is 4", "c is at most 4"]
}

test "limits that 0 to 9 all meet are left out, but a most of 9 can still meet a least" {
  expect said([plus(yellow(9))]) == [] and said([]) == []
  expect said([plus(yellow(9))], b: 0) == ["a is 9"]
  expect said([plus(a_over_b)], b: 8) == ["a is at least 9"]
  expect said([plus(a_over_b)], [plus(rigging(10))], b: 8) == ["a is at least 9"]
  expect said([plus(yellow(0))]) == ["a is 0", "b is 0"]
}

test "it's a contradiction if a box has no count from 0 to 9, or a sum with no blanks is false" {
  expect said([plus(yellow(10))], b: 0) == ["contradiction"]
  expect said([plus(yellow(3))], b: 4) == ["contradiction"]
  expect said([plus(yellow(2)), plus(yellow(3))], b: 0) == ["contradiction"]
  expect said([plus(rigging(3))], [plus(a_over_b)], b: 3) == ["contradiction"]
  for b in [0, 2] {
    expect said([], [plus(yellow(3))], b: b, a: 2) == ["contradiction"]
  }

  expect said([], [plus(yellow(3))], b: 1, a: 2) == []
  for term in [plus(a_over_b), minus(a_over_b)] {
    expect said([term], b: 2, a: 2) == ["contradiction"] and said([term], b: 2, a: 5) == []
  }
}

test "a line that isn't one of the tallies is ignored" {
  known: List<Count?> = [none, 2, none, none, 1, 1, 1, 1]
  slate = Slate { first: [plus(yellow(5)), plus(yellow(4))] }
  expect finding_from(slate, [yellow(4)], cells, known)
    == :limits([Limits { at: 0, least: 2, most: 2 }])
}

// Whether one sum rules a count out for a box, or with no box, is false. It tries the other blanks
// at zero and at far more than any tally, which is all that "making room" can mean.
fn rules_out(lines: [Term], all: [Cell], known: [Count?], box: Int?, count: Int) -> Bool {
  var lead = 0, can_rise = false, can_fall = false, has_box = box is none
  for i, cell in all {
    var times = 0
    for line in lines {
      match line.tally {
        :total(group, _) => if group.has(cell) { times += line.sign }
        :more(larger, smaller) => {
          if larger.has(cell) { times += line.sign }
          if smaller.has(cell) { times -= line.sign }
        }
      }
    }

    if i == box {
      (lead, has_box) = (lead + times * count, times != 0)
    } else if known[i] is some(settled) {
      lead += times * settled
    } else {
      (can_rise, can_fall) = (can_rise or times > 0, can_fall or times < 0)
    }
  }

  if not has_box or (box is none and (can_rise or can_fall)) { return false }
  lead -= lines.sum(line => line.sign * if line.tally is :total(_, birds) { birds } else { 1 })
  signs = lines.filter(line => line.tally is :more(..)).map(line => line.sign)
  (lead > 0 and not can_fall and not signs.has(1))
    or (lead < 0 and not can_rise and not signs.has(-1))
}

test "the finding is what trying every count in every box gives" {
  set_time_limit(120s)
  route = each(Route.all)
  puzzle = Voyage { route, number: 3 }.puzzle()
  var rng = random.new(Int(route))
  for _ in 0..150 {
    var slate = Slate {}
    for _ in 0..rng.below(8) {
      tally = puzzle.tallies[rng.below(puzzle.tallies.size)]
      term = if rng.chance(0.5) { plus(tally) } else { minus(tally) }
      slate = slate.after(:put(if rng.chance(0.5) { :first } else { :second }, term))
    }

    var known = puzzle.answer.map(count => if rng.chance(0.7) { some(count) } else { none })
    if rng.chance(0.5) { known[rng.below(known.size)] = rng.below(10) }
    expect_same_as_trying(slate, puzzle.tallies, puzzle.cells, known)
  }
}

fn expect_same_as_trying(slate: Slate, tallies: [Tally], all: [Cell], known: [Count?]) {
  sums: [List<Term>] = [slate.first, slate.second]
  var is_wrong = sums.any(lines => rules_out(lines, all, known, none, 0))
  var expected = List<(Int, Int, Int, Bool)>()
  for at, settled in known {
    if settled is not none { continue }
    var left = List<Int>()
    for count in 0..=10 {
      if not sums.any(lines => rules_out(lines, all, known, at, count)) { left.push(count) }
    }

    (least, most) = (left.first() else 10, min(9, left.last() else 9))
    if least > 9 { is_wrong = true }
    if least > 0 or most < 9 { expected.push((at, least, most, left.size == 1)) }
  }

  match finding_from(slate, tallies, all, known) {
    :contradiction => expect is_wrong
    :limits(boxes) => {
      expect not is_wrong
      expect boxes.map(
        box => (Int(box.at), box.least, min(9, box.most else 9), box.offer() is not none)
      ) == expected
    }
  }
}
