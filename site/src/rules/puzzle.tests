import ./helpers { cells, shape, yellow }
import ./table { Group }

const answer: List<Count> = [2, 1, 0, 4, 3, 1, 5, 1]

fn single_counts() -> List<Tally> {
  List.filled_by(8, i => Tally.total(cells[i].group(), answer[i]))
}

test "a tally is withheld only while the rest determine the table" {
  singles = single_counts()
  var puzzle = Puzzle.of(shape, singles + [yellow(3)], answer, 2) else panic("it was refused")
  puzzle.withhold(singles[0])
  expect puzzle.tallies == singles[1..] + [yellow(3)]
  puzzle.withhold(singles[1])
  puzzle.withhold(yellow(3))
  expect puzzle.tallies == singles[1..] + [yellow(3)]
}

test "there's no puzzle with a false tally, or too few" {
  off_by_one = Tally.total(Group {}, 18)
  expect Puzzle.of(shape, single_counts() + [Tally.total(Group {}, 17)], answer, 2) is not none
  expect Puzzle.of(shape, single_counts() + [off_by_one], answer, 2) is none
  expect Puzzle.of(shape, single_counts()[1..], answer, 2) is none
}

test "there's no puzzle with a true tally that the player couldn't be shown" {
  expect Puzzle.of(shape, single_counts() + [yellow(3)], answer, 2) is not none
  tally = each(
    Tally.total(Group { species: :blackpoll }, 0),
    Tally.more(Group { day: :monday }, Group { day: :wednesday }),
    Tally.more(Group {}, Group { species: :yellow }),
    Tally.more(
      Group { species: :redstart, day: :tuesday },
      Group { species: :yellow, day: :monday },
    ),
  )

  expect tally.standing(cells, answer.map(count => some(count))) == :met
  expect Puzzle.of(shape, single_counts() + [tally], answer, 2) is none
}
