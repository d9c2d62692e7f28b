// Makes the puzzles. A voyage's route and number always give the same one, for everybody.
import json { Json }
import random
import unicode
import ./crew
import ./puzzle { Puzzle }
import ./table { Cell, Group, Shape }
import ./tally { Count, Tally, are_comparable }

// `reach` is the most tallies that one step may need, and `remarks` is how many close calls the
// crew make before any are withheld.
pub table Route | label: Str | shape: Shape                              | reach: Int | remarks: Size {
  harbor        | "Harbor"   | Shape { species: 2, perches: 3, days: 2 } | 2          | 4
  coast         | "Coast"    | Shape { species: 3, perches: 3, days: 2 } | 2          | 8
  open_sea      | "Open sea" | Shape { species: 3, perches: 3, days: 3 } | 3          | 12
  gale          | "Gale"     | Shape { species: 4, perches: 3, days: 3 } | 4          | 16
}

pub fn Route.harder(self) -> Route? { Route.all.get(Int(self) + 1) }

pub const last_voyage = 999

pub type VoyageNumber = Int where 1 <= it <= last_voyage
pub data Voyage is Json { route: Route, number: VoyageNumber }

// Reads a typed number, in the digits of whichever keyboard it came from.
pub fn read_number(typed: Str) -> VoyageNumber? {
  var plain = ""
  for char in unicode.trim(typed).chars {
    if unicode.digit_value(char) is some(digit) {
      plain.add("{digit}")
    } else {
      plain.push_char(char)
    }
  }

  VoyageNumber.of(try plain.to_int())
}

// Each count is drawn from this list, so that most are small.
const likely_counts: List<Count> = [0, 0, 0, 1, 1, 1, 1, 2, 2, 2, 2, 3, 3, 3, 4, 4, 5, 6]

pub fn Voyage.puzzle(self) -> Puzzle {
  claim result.shape == @route.shape

  var rng = random.stream(@number, Int(@route))
  loop {
    puzzle = draw_puzzle(@route, edit rng)
    if has_whole_crew(puzzle) and needs_overlaps(puzzle) { return puzzle }
  }
}

// Every voyage hears from the cook and the lookout, and from someone who only compared.
fn has_whole_crew(puzzle: Puzzle) -> Bool {
  authors = puzzle.tallies.map(crew.author_of)
  authors.count(author => author == :cook) >= 2
    and authors.count(author => author == :lookout) >= 2
    and puzzle.tallies.any(tally => tally is :more(..))
}

// A puzzle that falls to one tally at a time is too dull to keep.
fn needs_overlaps(puzzle: Puzzle) -> Bool {
  Puzzle.of(puzzle.shape, puzzle.tallies, puzzle.answer, 1) is none
}

// Starts from every total that could be taken, and withholds each that the rest can do without.
fn draw_puzzle(route: Route, edit rng: random.Rng) -> Puzzle {
  claim result.shape == route.shape

  cells = route.shape.cells()
  answer = cells.map(_ => likely_counts[rng.below(likely_counts.size)])
  var totals = route.shape.groups().map(group => (group, birds_of(group, cells, answer)))
  rng.shuffle(edit totals)

  // Single counts give the most away, so they're the first to be withheld.
  totals.sort_by(((group, _)) => group.cell() is none)
  close_calls = rng.sample(comparisons(totals, 1, 1), route.remarks)
  optional = totals.map(((group, birds)) => Tally.total(group, birds)) + close_calls

  // One wider lead always stays, so that nobody can take "more" to mean "one more".
  var tallies = optional + rng.sample(comparisons(totals, 2, 3), 1)
  rng.shuffle(edit tallies)

  var puzzle = Puzzle.of(route.shape, tallies, answer, route.reach) else panic("a tally is unfit")
  for tally in optional { puzzle.withhold(tally) }
  puzzle
}

fn birds_of(group: Group, cells: [Cell], answer: [Count]) -> Int {
  var birds = 0
  for i, cell in cells {
    if group.has(cell) { birds += answer[i] }
  }

  birds
}

fn comparisons(totals: [(Group, Int)], least_lead: Int, most_lead: Int) -> List<Tally> {
  var found = List<Tally>()
  for (larger, many) in totals {
    for (smaller, few) in totals {
      if least_lead <= many - few <= most_lead and are_comparable(larger, smaller) {
        found.push(:more(larger, smaller))
      }
    }
  }

  found
}
