// The smallest table, and a few tallies of it, for the tests of the rules.
import ./table { Group, Shape }
import ./tally { Tally }
import ./working { Term }

pub const shape = Shape { species: 2, perches: 2, days: 2 }

// Monday's four cells come first, and the tests call them a to d. The yellow warblers' are a and b,
// and the rigging's are a and c.
pub const cells = shape.cells()

pub fn yellow(birds: Int) -> Tally { :total(Group { species: :yellow, day: :monday }, birds) }
pub fn rigging(birds: Int) -> Tally { :total(Group { perch: :rigging, day: :monday }, birds) }

pub const a_over_b = Tally.more(cells[0].group(), cells[1].group())

pub fn plus(tally: Tally) -> Term { Term { sign: 1, tally } }
pub fn minus(tally: Tally) -> Term { Term { sign: -1, tally } }
