// What the tabs share: the voyages that were last chosen, and the sheet of every voyage begun.
import json { Json }
import ./progress { is_allowed, is_finished }
import ./puzzle { Puzzle }
import ./sheet { Change, Sheet }
import ./voyage { Route, Voyage, VoyageNumber }

pub type Logbook {
  route: Route = :harbor,
  numbers: Map<Route, VoyageNumber> = Map(),
  sheets: Map<Voyage, Sheet> = Map(),
}

pub Logbook is Json

pub fn Logbook.new() -> Logbook { Logbook {} }

// The voyage that was last chosen on a route.
pub fn Logbook.latest_on(self, route: Route) -> Voyage {
  Voyage { route, number: @numbers.get(route) else 1 }
}

// The voyage that was last chosen in any tab, which is where a new tab starts.
pub fn Logbook.voyage(self) -> Voyage { @latest_on(@route) }

pub fn Logbook.sheet_of(self, voyage: Voyage) -> Sheet { @sheets.get(voyage) else Sheet() }

// Going to another voyage loses no work.
pub fn Logbook.open(edit self, voyage: Voyage) {
  claim @voyage() == voyage
  claim identical(@sheets, old @sheets)
  claim every route: Route {
    route == voyage.route or @latest_on(route) == (old self).latest_on(route)
  }

  @route = voyage.route
  @numbers[voyage.route] = voyage.number
}

// Changing one voyage's sheet leaves the others alone, and chooses no voyage.
pub fn Logbook.keep(edit self, voyage: Voyage, puzzle: Puzzle, change: Change) {
  // Nothing is written on a finished table, whatever the tab had seen. Only a tab that has seen it
  // can put another sheet in its place, as Undo and Start over do.
  spec saved = (old self).sheet_of(voyage)
  claim if is_finished(puzzle, saved) and not (change is :replace(seen, _) and seen == saved) {
    identical(@sheet_of(voyage), saved)
  }

  claim if change is :replace(..) or not is_finished(puzzle, saved) {
    identical(@sheet_of(voyage), saved.after(change))
  }

  claim every other: Voyage {
    other == voyage or identical(@sheet_of(other), (old self).sheet_of(other))
  }

  claim identical(self, Logbook { ..old self, sheets: @sheets })

  sheet = @sheet_of(voyage)
  if is_allowed(change, puzzle, sheet) { @sheets[voyage] = sheet.after(change) }
}
