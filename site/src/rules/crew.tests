test "the cook totals species, and the lookout totals perches" {
  expect counter_of(Group { species: :yellow, day: :monday }) == :cook
  expect counter_of(Group { species: :yellow }) == :cook
  expect counter_of(Group { perch: :crane, day: :monday }) == :lookout
  expect counter_of(Group { perch: :crane }) == :lookout
  expect counter_of(Group { species: :yellow, perch: :crane }) == :bosun
  expect counter_of(Group { day: :monday }) == :captain
}

test "a total names its group" {
  expect sentence_for(:total(Group { species: :redstart, day: :monday }, 7))
    == "Redstarts aboard on Monday: 7."
  expect sentence_for(:total(Group { perch: :rigging }, 0))
    == "Birds in the rigging over all days: 0."
}

test "a comparison names the larger side first" {
  group = Group { species: :redstart, perch: :crane, day: :monday }
  expect sentence_for(:more(group, Group { ..group, species: :cerulean }))
    == "More redstarts than ceruleans on the crane on Monday."
  expect sentence_for(:more(group, Group { ..group, perch: :cargo }))
    == "More redstarts on the crane than on the cargo on Monday."
  expect sentence_for(:more(Group { day: :tuesday }, Group { day: :monday }))
    == "More birds aboard on Tuesday than on Monday."
}
