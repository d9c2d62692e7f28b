// The question that Start over asks before it clears a sheet.
import widgets/dialog
import ./game
import ./moves
import ./rules/voyage { Voyage }

// The question is about the sheet that's on show, so it closes if that changes.
pub action ask() {
  skip if running

  (asked, seen) = (game.voyage, copy game.sheet)
  await race(
    () => if await agrees_to_clear(asked) { moves.clear(seen) },
    () => { await until game.voyage != asked or game.sheet != seen },
  )
}

fn agrees_to_clear(asked: Voyage) -> Bool {
  await dialog.confirm(
    "Start over on {asked.route.label}, voyage {asked.number}?",
    detail: "This clears the counts, notes, jottings and sums that you've written on its sheet.",
    accept: "Clear the sheet",
    decline: "Keep my work",
    is_destructive: true,
  )
}
