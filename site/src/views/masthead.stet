// The title, and the choice of route and voyage.
import icons
import ../game
import ../rules/voyage { Route, last_voyage }
import ./controls { Tool }

pub view Masthead() {
  live number = game.voyage.number

  <header class="masthead dark">
    <h1>"Warblers on the Cargo Deck"</h1>
    <div class="segmented" role="group" aria-label="Route">
      for route in Route.all {
        <button
          aria-pressed={route == game.voyage.route}
          data-tip="{route.shape.species} species over {route.shape.days} days"
          on.click={game.take_route(route)}
        >
          {route.label}
        </button>
      }
    </div>
    <div class="voyage">
      <Tool
        label="Previous voyage"
        icon={icons.chevron_left}
        disabled={@number == 1}
        on.click={game.sail_to(@number - 1)}
      />
      <label>
        <span>"Voyage"</span>
        <input
          inputmode="numeric"
          aria-label="Voyage"
          value={@number}
          on.change={game.sail_to(value)}
        />
      </label>
      <Tool
        label="Next voyage"
        icon={icons.chevron_right}
        disabled={@number == last_voyage}
        on.click={game.sail_to(@number + 1)}
      />
    </div>
  </header>
}
