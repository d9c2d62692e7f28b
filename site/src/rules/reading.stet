// What one spot of the grids has to tell the player, given the counts so far.
import ./crew
import ./puzzle { Puzzle }
import ./table { Group }
import ./tally { Count, Standing, Subtotal, Tally, Total, subtotal }

pub type Reading =
  | count(Count?)
  | photograph(Total)
  | total(birds: Total, so_far: Subtotal, standing: Standing)
  | withheld(so_far: Subtotal)

pub fn read_spot(puzzle: Puzzle, known: [Count?], group: Group) -> Reading {
  so_far = subtotal(group, puzzle.cells, known)
  match (puzzle.total_of(group), group.cell()) {
    (some(birds), some(_)) => :photograph(birds)
    (some(birds), none) =>
      :total(birds, so_far, Tally.total(group, birds).standing(puzzle.cells, known))
    (none, some(_)) => :count(if so_far.blanks == 0 { Count.of(so_far.birds) } else { none })
    (none, none) => :withheld(so_far)
  }
}

pub fn Reading.sentence(self, group: Group) -> Text {
  match self {
    :count(none) => "How many? Type a digit, or use the keypad."
    :count(some(count)) => "You've entered {count}."
    :photograph(birds) => "The radio officer's photograph shows {birds}."
    :total(birds, so_far, standing) => "The {crew.counter_of(group).title.lower_ascii()} counted {birds}. {verdict(birds, so_far, standing)}"
    :withheld(so_far) if so_far.blanks == 0 =>
      "This total is missing. Your counts come to {so_far.birds}."
    :withheld(_) => "This total is missing. You can jot your own figure here."
  }
}

fn verdict(birds: Total, so_far: Subtotal, standing: Standing) -> Text {
  left = birds - so_far.birds
  match standing {
    :met => "Your counts match."
    :open => "That leaves {left} for {so_far.blanks.with_noun("blank", "blanks")}."
    :broken if left < 0 => "You have {-left} too many."
    :broken => "You have {left} too few."
  }
}
