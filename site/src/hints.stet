// The hint that's open. It first names the tallies to use, and only then shows the working.
import ./cursor
import ./game
import ./moves
import ./moving_on { lasting }
import ./rules/explanation { Explanation, explain }
import ./rules/hint { Hint, hint_for }
import ./rules/table { Group }
import ./rules/tally { Count, Tally }
import ./rules/voyage { Voyage }

type Stage = tallies | working

// A hint is about the counts as they were, so it closes when one of them changes.
live stage = lasting<Stage, (Voyage, List<Count?>)>((game.voyage, game.known))

pub live is_open = @stage.value is not none
pub live shows_working = @stage.value == :working
pub live current: Hint? = if @is_open { hint_for(game.puzzle, game.known) } else { none }
pub live target: Group? = @current.map(hint => game.puzzle.cells[hint.target()].group())

pub live worked: Explanation? = if @current is some(:deduction(step, _)) {
  explain(step, game.puzzle.cells, game.known)
} else {
  none
}

// Each tally that the hint uses, once.
pub live tallies: List<Tally> = {
  var used = List<Tally>()
  for term in @worked?.columns.flat_map(column => column.terms) else [] {
    if not used.has(term.tally) { used.push(term.tally) }
  }

  used
}

pub fn uses_total_of(group: Group) -> Bool {
  @tallies.any(tally => tally is :total(counted, _) and counted == group)
}

// Until the working is shown, only the target has its letter.
pub fn letter_of(group: Group) -> Text? {
  if not @shows_working and @target != group { return none }
  (try @worked).letters.get(try group.cell())
}

// Asking a second time shows the working.
pub fn ask() {
  game.if_unfinished(() => {
    @stage.set(if @is_open { :working } else { :tallies })
    if @target is some(group) { cursor.select(group) }
    Window.scroll_into_view("hint")
  })
}

pub fn close() { @stage.clear() }

// Enters the count that was worked out, or erases the one that was wrong.
pub fn accept() {
  hint = @current else return
  cell = game.puzzle.cells[hint.target()]
  close()
  match hint {
    :mistake(_) => moves.erase(cell.group())
    :deduction(_, count) => moves.enter(cell, count)
  }

  cursor.select(cell.group())
  cursor.focus()
}
