import ./english { comparison_in, group_named }
import ./table { Shape }

test "the cook totals species, and the lookout totals perches" {
  expect counter_of(Group { species: :yellow, day: :monday }) == :cook
  expect counter_of(Group { species: :yellow }) == :cook
  expect counter_of(Group { perch: :crane, day: :monday }) == :lookout
  expect counter_of(Group { perch: :crane }) == :lookout
  expect counter_of(Group { species: :yellow, perch: :crane }) == :bosun
  expect counter_of(Group { day: :monday }) == :captain
}

test "a total names its group" {
  expect sentence_for(:total(Group { species: :redstart, day: :monday }, 7))
    == "Redstarts aboard on Monday: 7."
  expect sentence_for(:total(Group { perch: :rigging }, 0))
    == "Birds in the rigging over all days: 0."
}

test "a comparison names the larger side first" {
  group = Group { species: :redstart, perch: :crane, day: :monday }
  expect sentence_for(:more(group, Group { ..group, species: :cerulean }))
    == "More redstarts than ceruleans on the crane on Monday."
  expect sentence_for(:more(group, Group { ..group, perch: :cargo }))
    == "More redstarts on the crane than on the cargo on Monday."
  expect sentence_for(:more(Group { day: :tuesday }, Group { day: :monday }))
    == "More birds aboard on Tuesday than on Monday."
}

test "every group's name, and every comparison that a puzzle can hold, reads back the same" {
  shape = Shape { species: 4, perches: 3, days: 3 }
  var comparisons = 0
  for group in shape.groups() {
    expect group_named(name_of(group)) == group
    for other in shape.groups() {
      tally = Tally.more(group, other)
      if not tally.can_be_shown(shape) { continue }
      expect comparison_in(sentence_for(tally)) == tally
      comparisons += 1
    }
  }

  // There are 12 pairs of species in 16 settings, and 6 of perches and 6 of days in 20 each.
  expect comparisons == 432
}
