// Which boxes are lit on the grids: those of the tally that's under the pointer, or else of the
// pressed comparison, or else of the selected total.
import ./cursor
import ./game
import ./hints
import ./rules/table { Group }
import ./rules/tally { Tally }
import ./rules/working { Term }

var pointed: Tally? = none

// Each of these can take a line away from under the pointer, and that line never hears it leave.
task let_go {
  restart on game.voyage, game.sheet.slate, hints.current, hints.shows_working

  @pointed = none
}

pub fn point_at(tally: Tally?) { @pointed = tally }

// It's 1 for a cell of a total, or of a comparison's larger side, and -1 for one of the smaller
// side.
pub fn light_on(spot: Group) -> Int {
  cell = spot.cell() else return 0
  if (if @pointed is none { cursor.pressed } else { @pointed }) is some(tally) {
    return Term { sign: 1, tally }.weight(cell)
  }

  if spot != cursor.group and cursor.group.has(cell) { 1 } else { 0 }
}
