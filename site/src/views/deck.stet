// The ship on one day, with a bird aboard for every one in a settled count.
import ../cursor
import ../game
import ../lights
import ../rules/progress { settled_count }
import ../rules/table { Cell, Day, Group }
import ../rules/tally { subtotal }
import ./bird { Bird }
import ./ship { Island, Ship, Waves, ledge_x, ledge_y }

pub view Deck() {
  var day = Day.monday

  task follow_cursor {
    restart on cursor.group, game.known

    if cursor.group.day is some(selected) { @day = selected }
  }

  // Landfall and a new voyage can both come while the page is scrolled down to its panels.
  task come_on_deck {
    restart on game.voyage, game.is_solved

    Window.scroll_into_view("deck")
  }

  live today = subtotal(Group { day: @day }, game.puzzle.cells, game.known)

  <section
    id="deck"
    class="deck"
    class.ashore={game.is_solved}
    data-day={@day.name}
    aria-label="The deck"
  >
    <svg
      viewBox="35 0 1400 280"
      role="img"
      aria-label="The ship on {@day.label}, with {@today.birds.with_noun("bird", "birds")} settled"
    >
      <Sky/>
      for number in 0..@today.blanks { <Flier number={number}/> }
      if game.is_solved { <Island/> }
      <Waves y={238} class="far-sea"/>
      <g class="afloat">
        <Ship/>
        for cell in game.puzzle.cells.filter(cell => cell.day == @day) key cell {
          <Flock cell={cell}/>
        }
      </g>
      <Waves y={260} class="near-sea"/>
    </svg>
    if game.is_solved { <p class="cheer">"Land ho!"</p> }
    <div class="days" role="group" aria-label="Day on deck">
      for choice in game.puzzle.shape.all_days() {
        birds = subtotal(Group { day: choice }, game.puzzle.cells, game.known).birds
        <button class="plain" aria-pressed={choice == @day} on.click={@day = choice}>
          <b>"{choice.short} "</b>{birds.with_noun("bird", "birds")}
        </button>
      }
    </div>
  </section>
}

view Sky() {
  <circle class="sun" r="34"/>
  for (x, y) in [(-140, 90), (70, 168), (690, 46), (1330, 70), (1560, 150)] key x {
    <path
      class="cloud"
      d="M{x} {y}a14 14 0 0 1 12 -20a24 24 0 0 1 44 -8a18 18 0 0 1 30 10a10 10 0 0 1 6 18Z"
    />
  }
}

// A speck circles for each count that's still blank, so the sky gives no answer away.
view Flier(number: Int) {
  <g transform="translate({620 + number * 173 % 500} {18 + number * 17 % 32})">
    <g class="flier" style.animation-delay="{-number * 1700}ms">
      <path
        d="M-9 -3Q-4 -6 0 1Q4 -6 9 -3Q4 -3 0 4Q-4 -3 -9 -3Z"
        style.animation-delay="{-number * 130}ms"
      />
    </g>
  </g>
}

view Flock(cell: Cell) {
  live count = settled_count(game.puzzle, game.sheet, cell) else 0
  live spacing = if @count <= 7 { 36 } else { 28 }

  <g
    class="flock"
    data-perch={cell.perch.name}
    transform="translate({ledge_x(cell.perch)} {ledge_y(cell.species)})"
  >
    if lights.light_on(cell.group()) > 0 or cursor.group == cell.group() {
      <path class="glow" d="M-124 1H124"/>
    }
    for number in 0..@count {
      // Birds fill a ledge from its middle outward.
      seat = if number % 2 == 0 { -number / 2 } else { (number + 1) / 2 }
      quirk = (number * 7 + Int(cell.species) * 3 + Int(cell.perch) * 5) % 11
      <g transform="translate({seat * @spacing} 0) scale({if quirk % 3 == 2 { -1.1 } else { 1.1 }} 1.1)">
        <g class="lander" style.animation-delay="{number * 70}ms, {2000 + quirk * 730}ms">
          <Bird species={cell.species}/>
        </g>
      </g>
    }
  </g>
}
