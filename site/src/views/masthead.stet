// The title, and the choice of route and voyage.
import icons
import widgets/toasts
import ../game
import ../rules/voyage { Route, last_voyage, read_number }
import ./controls { Tool }

// Restarting takes away the message about the last try, which would otherwise pile up or linger.
action sail_to_typed(typed: Text) {
  restart if running

  if read_number(typed) is some(number) { return game.sail_to(number) }
  _ = await toasts.show_with_button("Choose a voyage from 1 to {last_voyage}.", "OK", kind: :error)
}

pub view Masthead() {
  live number = game.voyage.number

  <header class="masthead dark">
    <h1>"Warblers on the Cargo Deck"</h1>
    <div class="segmented" role="group" aria-label="Route">
      for route in Route.all {
        <button
          aria-pressed={route == game.voyage.route}
          data-tip="{route.shape.species} species over {route.shape.days} days"
          on.click={game.take_route(route)}
        >
          {route.label}
        </button>
      }
    </div>
    <div class="voyage">
      <Tool
        label="Previous voyage"
        icon={icons.chevron_left}
        disabled={@number == 1}
        on.click={game.sail_to(@number - 1)}
      />
      <label>
        <span>"Voyage"</span>
        <input
          inputmode="numeric"
          aria-label="Voyage"
          value="{@number}"
          on.change={sail_to_typed(value)}
        />
      </label>
      <Tool
        label="Next voyage"
        icon={icons.chevron_right}
        disabled={@number == last_voyage}
        on.click={game.sail_to(@number + 1)}
      />
    </div>
  </header>
}
