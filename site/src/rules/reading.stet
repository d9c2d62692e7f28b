// What the player is told of a puzzle: each spot of the grids, and the comparisons under them.
import ./crew
import ./layout { Grouping, Position, every_group_is_shown }
import ./puzzle { Puzzle, as_ints }
import ./table { Group }
import ./tally { Count, Standing, Subtotal, Tally, Total, birds_in, completes, is_true, subtotal }

pub type Reading =
  | count(Count?)
  | photograph(Total)
  | total(birds: Total, so_far: Subtotal, standing: Standing)
  | missing(so_far: Subtotal)

pub fn read_spot(puzzle: Puzzle, known: [Count?], group: Group) -> Reading {
  require known.size == puzzle.cells.size

  // It shows the crew's total just when the puzzle has one, and never one that's missing.
  claim every birds: Total {
    (crews_figure(result) == birds) == puzzle.tallies.has(:total(group, birds))
  }

  // A box of the player's shows its own settled count, or else is blank.
  claim every i in 0..puzzle.cells.size {
    if group == puzzle.cells[i].group() and crews_figure(result) is none {
      result == :count(known[i])
    }
  }

  // A total's tick or cross is true however the blanks are filled.
  claim if result is :total(birds, _, standing) and standing != :open {
    every counts: List<Int> {
      if completes(known, counts) {
        (birds_in(group, puzzle.cells, counts) == birds) == (standing == :met)
      }
    }
  }

  so_far = subtotal(group, puzzle.cells, known)
  match (puzzle.total_of(group), group.cell()) {
    (some(birds), some(_)) => :photograph(birds)
    (some(birds), none) =>
      :total(birds, so_far, Tally.total(group, birds).standing(puzzle.cells, known))
    (none, some(_)) => :count(if so_far.blanks == 0 { Count.of(so_far.birds) } else { none })
    (none, none) => :missing(so_far)
  }
}

pub spec fn crews_figure(reading: Reading) -> Total? {
  match reading {
    :photograph(birds) | :total(birds, _, _) => birds
    :count(_) | :missing(_) => none
  }
}

// The comparisons, with each sailor's together.
pub fn comparisons_in(puzzle: Puzzle) -> List<Tally> {
  claim every tally: Tally {
    result.has(tally) == (tally is :more(..) and puzzle.tallies.has(tally))
  }

  puzzle.tallies.filter(tally => tally is :more(..)).sorted_by(tally => Int(crew.author_of(tally)))
}

// The player has only the grids and the comparisons to go by. However the table is grouped, and
// whatever has been entered, a table that matches those is the answer.
pub proof fn what_is_shown_has_one_answer(
  puzzle: Puzzle,
  grouping: Grouping,
  known: [Count?],
  counts: [Int],
) {
  require known.size == puzzle.cells.size and counts.size == puzzle.cells.size
  require every count in counts { count >= 0 }
  require every tally in comparisons_in(puzzle) { is_true(tally, puzzle.cells, counts) }
  require every at: Position {
    if at.is_within(grouping.last(puzzle.shape)) {
      spec group = grouping.group_at(puzzle.shape, at)
      if crews_figure(read_spot(puzzle, known, group)) is some(birds) {
        birds_in(group, puzzle.cells, counts) == birds
      }
    }
  }

  claim every i in 0..counts.size { counts[i] == puzzle.answer[i] }

  prove every tally in puzzle.tallies { is_true(tally, puzzle.cells, counts) } by {
    if tally is :total(group, _) { every_group_is_shown(grouping, puzzle.shape, group) }
  }
}

pub fn Reading.sentence(self, group: Group) -> Text {
  match self {
    :count(none) => "How many? Type a digit, or use the keypad."
    :count(some(count)) => "You've entered {count}."
    :photograph(birds) => "The radio officer's photograph shows {birds}."
    :total(birds, so_far, standing) => "The {crew.counter_of(group).title.lower_ascii()} counted {birds}. {verdict(birds, so_far, standing)}"
    :missing(so_far) if so_far.blanks == 0 =>
      "This total is missing. Your counts come to {so_far.birds}."
    :missing(_) => "This total is missing. You can jot your own figure here."
  }
}

fn verdict(birds: Total, so_far: Subtotal, standing: Standing) -> Text {
  left = birds - so_far.birds
  match standing {
    :met => "Your counts match."
    :open => "That leaves {left} for {so_far.blanks.with_noun("blank", "blanks")}."
    :broken if left < 0 => "You have {-left} too many."
    :broken => "You have {left} too few."
  }
}
