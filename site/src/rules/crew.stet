// Who took each tally, and how it's put into words.
import ./table { Group }
import ./tally { Tally, are_comparable, are_two_days, are_two_perches, are_two_species }

pub table Sailor | title: Str      | habit: Str {
  cook           | "Cook"          | "totaled species"
  lookout        | "Lookout"       | "totaled perches"
  bosun          | "Bosun"         | "totaled one box over the days"
  captain        | "Captain"       | "counted every bird"
  radio          | "Radio officer" | "took photographs"
  cadet          | "Cadet"         | "compared species"
  mate           | "Mate"          | "compared perches"
  engineer       | "Engineer"      | "compared days"
}

pub fn counter_of(group: Group) -> Sailor {
  match group.axes() {
    (true, true, true) => :radio
    (true, true, false) => :bosun
    (true, false, _) => :cook
    (false, true, _) => :lookout
    (false, false, _) => :captain
  }
}

pub fn author_of(tally: Tally) -> Sailor {
  // A sentence names both sides only on its author's axis, so they can't differ on any other.
  claim if tally is :more(a, b) and are_comparable(a, b) {
    (result == :cadet) == are_two_species(a, b)
      and (result == :mate) == are_two_perches(a, b)
      and (result == :engineer) == are_two_days(a, b)
  }

  match tally {
    :total(group, _) => counter_of(group)
    :more(larger, smaller) if larger.species != smaller.species => :cadet
    :more(larger, smaller) if larger.perch != smaller.perch => :mate
    :more(..) => :engineer
  }
}

fn which(group: Group) -> Str { group.species?.plural else "birds" }

fn place(group: Group) -> Str { group.perch?.phrase else "aboard" }

fn when(group: Group) -> Text {
  if group.day is some(day) { "on {day.label}" } else { "over all days" }
}

fn capitalized(text: Str) -> Text { text[..1].upper_ascii() + text[1..] }

// Gives a name such as "Redstarts on the crane on Monday".
pub fn name_of(group: Group) -> Text { capitalized("{which(group)} {place(group)} {when(group)}") }

pub fn sentence_for(tally: Tally) -> Text {
  match tally {
    :total(group, birds) => "{name_of(group)}: {birds}."
    :more(a, b) => match author_of(tally) {
      :cadet => "More {which(a)} than {which(b)} {place(a)} {when(a)}."
      :mate => "More {which(a)} {place(a)} than {place(b)} {when(a)}."
      else => "More {which(a)} {place(a)} {when(a)} than {when(b)}."
    }
  }
}
