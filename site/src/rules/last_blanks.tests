import random
import ./helpers { cells, rigging, yellow }
import ./plain_fill { plain_fill }
import ./table { Group }
import ./voyage { Route, Voyage }

fn count_for_a(tallies: [Tally], b: Count? = none, c: Count? = none) -> Count? {
  count_for(0, tallies, cells, [none, b, c, none, 1, 1, 1, 1])
}

test "a total's one blank gets what's left, from 0 to 9" {
  expect count_for_a([yellow(5)], b: 2) == 3
  expect count_for_a([yellow(5)], b: 5) == 0 and count_for_a([yellow(14)], b: 5) == 9
  expect count_for_a([yellow(5)], b: 6) is none and count_for_a([yellow(14)], b: 4) is none
}

test "two blanks or a comparison fill nothing, even where only one count fits" {
  expect count_for_a([yellow(0)]) is none and count_for_a([]) is none
  expect count_for_a([:more(cells[1].group(), cells[0].group())], b: 1) is none
  expect count_for_a([yellow(5), :more(cells[1].group(), cells[0].group())], b: 2) == 3
}

test "a box that's the last blank of two totals is filled only if they agree" {
  tallies = each([yellow(5), rigging(4)], [rigging(4), yellow(5)])
  expect count_for_a(tallies, b: 2, c: 1) == 3 and count_for_a(tallies, b: 2) == 3
  for c in [0, 2, 5] { expect count_for_a(tallies, b: 2, c: c) is none }
}

test "random sheets, with wrong entries, notes and jottings, are filled as a plain model does" {
  set_time_limit(120s)
  puzzle = Voyage { route: each(Route.all), number: 1 }.puzzle()
  var rng = random.new(1), boxes = 0
  for _ in 0..100 {
    var sheet = Sheet()
    share = rng.float()
    for i, cell in puzzle.cells {
      if rng.chance(0.2) { sheet.note(cell, rng.below(10)) }
      if rng.chance(0.2) {
        sheet.jot(Group { ..cell.group(), day: none }, rng.below(10))
      }

      if rng.chance(share) {
        sheet.enter(cell, if rng.chance(0.8) { puzzle.answer[i] } else { rng.below(10) })
      }
    }

    var expected = copy sheet
    for cell, count in plain_fill(puzzle, sheet.entries) {
      expected.enter(cell, count)
      boxes += 1
    }

    expect with_last_blanks(puzzle, sheet) == expected
  }

  expect boxes > 100
}
