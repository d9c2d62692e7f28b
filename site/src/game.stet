// The voyage that this tab is on, and its sheet, as the browser keeps them.
import storage
import ./history
import ./rules/logbook { Logbook }
import ./rules/progress
import ./rules/sheet { Change }
import ./rules/voyage { Route, Voyage, VoyageNumber }

live logbook = storage.slot("warblers", Logbook(), on.outside_change: hear_other_tab())

// A tab that read the logbook before it was damaged still has it, and so has lost nothing.
pub live has_lost_save = @logbook.is_unreadable and @logbook.found is none

// The logbook is shared by every tab, but this is one tab's own, and outlasts a reload.
live bookmark = storage.slot("voyage", Logbook().voyage(), area: :session, shows_notice: false)

pub var voyage = @bookmark.found else @logbook.value.voyage()

pub live sheet = @logbook.value.sheet_of(@voyage)
pub live puzzle = @voyage.puzzle()
pub live known = progress.settled_counts(@puzzle, @sheet)
pub live is_solved = progress.is_solved(@puzzle, @known)

// The sheet as this tab last left it, by which to tell whether another tab has changed it.
var last_sheet = copy @sheet

// It goes up with every change to the sheet, and every choice of a voyage, even the same one.
pub var revision = 0

// This also marks the voyage that a new tab starts on, though it wasn't chosen there.
task move_bookmark {
  restart on @voyage

  @bookmark.set(@voyage)
}

pub fn take_route(route: Route) {
  if route == @voyage.route { return }

  catch_up()
  open(@logbook.value.latest_on(route))
}

pub fn sail_to(number: VoyageNumber) { open(Voyage { ..@voyage, number }) }

fn open(chosen: Voyage) {
  if chosen == @voyage { return mark_revision() }
  @logbook.change(it => it.open(chosen))
  @voyage = chosen
  take_up_sheet()
}

// The change is made to the newest saved sheet, which this tab may not have heard of yet.
pub fn save(change: Change) {
  (current, its_puzzle) = (@voyage, @puzzle)
  @logbook.change(it => it.keep(current, its_puzzle, change))
  mark_revision()
}

// Takes in whatever another tab has saved that this one hasn't heard of yet.
pub fn catch_up() { @logbook.read_again() }

// Runs `act` with the newest saved sheet on show, unless that one is finished.
pub fn if_unfinished<E>(act: fn() fails E) fails E {
  catch_up()
  if not @is_solved { act() }
}

fn hear_other_tab() {
  if @sheet != @last_sheet { take_up_sheet() }
}

// Undo was about the sheet that this one replaces, and would erase the work on this one.
fn take_up_sheet() {
  mark_revision()
  history.forget()
}

fn mark_revision() {
  @last_sheet = copy @sheet
  @revision += 1
}
