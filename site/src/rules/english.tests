// Reads the page's English back as a player would. It shares no words with the code that writes it.
import ./table { Day, Group, Perch, Species }
import ./tally { Tally }

// Narrows a group by each species, perch and day that the text mentions.
pub fn group_named(text: Str, within: Group = Group {}) -> Group {
  var group = within
  for word in text.lower_ascii().replace(".", "").words() {
    match word {
      "yellow" => group.species = Species.yellow
      "redstart" | "redstarts" => group.species = Species.redstart
      "cerulean" | "ceruleans" => group.species = Species.cerulean
      "blackpoll" | "blackpolls" => group.species = Species.blackpoll
      "rigging" => group.perch = Perch.rigging
      "cargo" => group.perch = Perch.cargo
      "crane" => group.perch = Perch.crane
      "mon" | "monday" => group.day = Day.monday
      "tue" | "tuesday" => group.day = Day.tuesday
      "wed" | "wednesday" => group.day = Day.wednesday
      else => {}
    }
  }

  group
}

// Whatever is said on just one side of "than" holds for both.
pub fn comparison_in(sentence: Str) -> Tally {
  (before, some(after)) = sentence.cut_text(" than ") else panic("it's no comparison")
  if not before.starts_with("More ") { panic("it doesn't start with the larger side") }
  :more(group_named(before, group_named(after)), group_named(after, group_named(before)))
}
