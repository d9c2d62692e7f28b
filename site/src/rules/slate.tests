import ./helpers { minus, plus }
import ./table { Day, Perch }

const monday = Tally.total(Group { day: :monday }, 9)
const rigging = Tally.total(Group { perch: :rigging }, 4)
const earlier = Tally.more(Group { day: :monday }, Group { day: :tuesday })
const aloft = Tally.more(Group { perch: :rigging }, Group { perch: :cargo })

fn filled_with(terms: [Term]) -> Slate {
  var slate = Slate {}
  for term in terms { slate = slate.after(:put(:first, term)) }
  slate
}

test "repeating counts a tally again, and the opposite sign cancels the last one" {
  terms: List<Term> = [plus(monday), minus(rigging), plus(monday)]
  expect filled_with(terms) == Slate { first: terms }
  expect filled_with(terms + [minus(monday)]).first == [plus(monday), minus(rigging)]
}

test "a ninth line is refused, but a full sum can still cancel one" {
  full = List.filled(8, plus(monday))
  expect refusal_of(plus(rigging), full[..7]) is none
  expect refusal_of(plus(rigging), full) == Refusal.full
  expect filled_with(full + [plus(rigging)]).first == full
  expect filled_with(full + [minus(monday)]).first == full[..7]
}

test "comparisons go all one way in each sum" {
  expect refusal_of(minus(aloft), [plus(earlier)]) == Refusal.mixed
  expect refusal_of(plus(aloft), [minus(earlier)]) == Refusal.mixed
  slate = filled_with([plus(earlier), minus(aloft), minus(monday), plus(aloft), minus(earlier)])
  expect slate.first == [minus(monday), plus(aloft)]
  expect slate.after(:put(:second, minus(earlier))) == Slate { ..slate, second: [minus(earlier)] }
}

test "only a total that the crew took can be picked from the grids" {
  box = Group { species: :yellow, perch: :cargo, day: :monday }
  tallies: List<Tally> = [earlier, monday, :total(box, 2)]
  expect total_at(Group { day: :monday }, tallies) == monday
  expect total_at(Group { day: :tuesday }, tallies) fails Refusal.missing_total
  expect total_at(box, tallies) fails Refusal.photograph
  expect total_at(Group { ..box, day: Day.tuesday }, tallies) fails Refusal.count
}

test "removing takes the line that was seen, even if it has moved, and never another" {
  slate = filled_with([plus(monday), minus(rigging), plus(monday)])
  expect slate.after(:remove(:first, 0, plus(monday))).first == [minus(rigging), plus(monday)]
  expect slate.after(:remove(:first, 2, plus(monday))).first == [plus(monday), minus(rigging)]
  expect slate.after(:remove(:first, 5, minus(rigging))).first == [plus(monday), plus(monday)]
  expect slate.after(:remove(:first, 1, plus(rigging))) == slate
}

test "wiping empties both sums, if they're the ones that were seen" {
  slate = Slate { first: [plus(monday)], second: [minus(aloft)] }
  expect slate.after(:wipe(slate)) == Slate {}
  expect slate.after(:wipe(Slate { ..slate, second: [] })) == slate
}

test "a saved sum that's too long, or that mixes its comparisons, can't be read" {
  for lines in [List.filled(9, plus(monday)), [plus(earlier), minus(aloft)]] {
    expect json.try_decode<Slate>("\{\"first\":{json.encode(lines)}}") is none
    expect json.try_decode<Slate>("\{\"first\":{json.encode(lines[1..])}}")?.first == lines[1..]
  }
}
