// The title, and the choice of route and voyage.
import icons
import widgets/toasts
import ../cursor
import ../game
import ../rules/voyage { Route, last_voyage, read_number }
import ./controls { Tool }

// Restarting takes away the message about the last try, which would otherwise pile up or linger.
action sail_to_typed(typed: Text) {
  restart if running

  if read_number(typed) is some(number) { return game.sail_to(number) }
  _ = await toasts.show_with_button("Choose a voyage from 1 to {last_voyage}.", "OK", kind: :error)
}

// A field only reports a number that has changed, and Enter has to leave it for the same one too.
// A refused number is left to that report.
fn leave_on_enter(event: KeyEvent, typed: Text) {
  if event.key != "Enter" or event.repeat or read_number(typed) is none { return }

  // Otherwise the same Enter would press the spot that gets the focus.
  event.prevent_default()
  sail_to_typed(typed)

  // By then the cursor is on the new voyage's first blank.
  await next_draw()
  cursor.focus()
}

pub view Masthead() {
  live number = game.voyage.number

  <header class="masthead dark">
    <h1>"Warblers on the Cargo Deck"</h1>
    <div class="segmented" role="group" aria-label="Route">
      for route in Route.all {
        <button
          aria-pressed={route == game.voyage.route}
          data-tip="{route.shape.species} species over {route.shape.days} days"
          on.click={game.take_route(route)}
        >
          {route.label}
        </button>
      }
    </div>
    <div class="voyage">
      <Tool
        label="Previous voyage"
        icon={icons.chevron_left}
        disabled={@number == 1}
        on.click={game.sail_to(@number - 1)}
      />
      <label>
        <span>"Voyage"</span>
        <input
          inputmode="numeric"
          aria-label="Voyage"
          value="{@number}"
          on.keydown={await leave_on_enter(event, value)}
          on.change={sail_to_typed(value)}
        />
      </label>
      <Tool
        label="Next voyage"
        icon={icons.chevron_right}
        disabled={@number == last_voyage}
        on.click={game.sail_to(@number + 1)}
      />
    </div>
  </header>
}
