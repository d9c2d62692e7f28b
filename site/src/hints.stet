// The hint that's open. It first names the tallies to use, and only then shows the working.
import ./cursor
import ./game
import ./rules/explanation { Explanation, explain }
import ./rules/hint { Hint, hint_for }
import ./rules/table { Group }
import ./rules/tally { Count, Tally }
import ./rules/voyage { Voyage }

// A hint is about the counts as they were, so it closes when one of them changes.
data Request { voyage: Voyage, known: List<Count?>, shows_working: Bool = false }

var request: Request? = none

// Hint is on the toolbar, and the hint's own button is on its card.
pub type Button = toolbar | card

const double_click_ms = 500.0

// Which of them was last clicked or tapped for the hint that's open, and when either last was.
var clicked: Button? = none
var clicked_at: F64? = none

live is_current =
  @request is some(request) and request.voyage == game.voyage and request.known == game.known

// Otherwise the hint would open again if the counts came back to what they were.
task forget_closed_hint {
  run while @request is not none and not @is_current

  close()
}

pub live current: Hint? = if @is_current { hint_for(game.puzzle, game.known) } else { none }
pub live shows_working = @is_current and (@request?.shows_working else false)
pub live target: Group? = @current.map(hint => game.puzzle.cells[hint.target()].group())

pub live worked: Explanation? = if @current is some(:deduction(step, _)) {
  explain(step, game.puzzle.cells, game.known)
} else {
  none
}

// Each tally that the hint uses, once.
pub live tallies: List<Tally> = {
  var used = List<Tally>()
  for term in @worked?.columns.flat_map(column => column.terms) else [] {
    if not used.has(term.tally) { used.push(term.tally) }
  }

  used
}

// A line that goes away under the pointer never hears the pointer leave.
task let_go {
  restart on @current, @shows_working

  cursor.point_at(none)
}

pub fn uses_total_of(group: Group) -> Bool {
  @tallies.any(tally => tally is :total(counted, _) and counted == group)
}

// Until the working is shown, only the target has its letter.
pub fn letter_of(group: Group) -> Text? {
  if not @shows_working and @target != group { return none }
  (try @worked).letters.get(try group.cell())
}

// Each of the two buttons gives more away when it's pressed again, so a double click or tap has to
// be one press. It goes by the time, since not every browser counts taps.
pub fn is_new_press(button: Button, click: PointerEvent) -> Bool {
  is_from_key = click.click_count == 0
  if is_from_key { return true }
  is_double = @clicked == button and is_soon_after_click(click)
  (@clicked, @clicked_at) = (button, click.time_stamp)
  not is_double
}

pub fn is_soon_after_click(event: PointerEvent) -> Bool {
  @clicked_at is some(at) and event.time_stamp - at < double_click_ms
}

// Asking a second time shows the working.
pub fn ask() {
  // Another tab may just have finished the table.
  game.catch_up()
  if game.is_solved { return }
  @request = Request { voyage: game.voyage, known: game.known, shows_working: @is_current }
  if @target is some(group) { cursor.select(group) }
  Window.scroll_into_view("hint")
}

pub fn close() { (@request, @clicked) = (none, none) }

// Enters the count that was worked out, or erases the one that was wrong.
pub fn accept() {
  hint = @current else return
  cell = game.puzzle.cells[hint.target()]
  close()
  match hint {
    :mistake(_) => game.erase(cell.group())
    :deduction(_, count) => game.enter(cell, count)
  }

  cursor.select(cell.group())
  cursor.focus()
}
