// The panel that gives a hint.
import icons
import ../double_click
import ../game
import ../hints
import ../lights
import ../rules/crew
import ../rules/hint { Hint }
import ../rules/tally { Tally }
import ../rules/working { Term }
import ./controls { Tool }
import ./footprint { Footprint }
import ./arithmetic { Working }

pub view HintCard(hint: Hint) {
  live name = crew.name_of(game.puzzle.cells[hint.target()].group())

  fn press(click: PointerEvent) {
    double_click.press_once(:card, click, () => {
      if hint is :mistake(_) or hints.shows_working { hints.accept() } else { hints.ask() }
    })
  }

  <section id="hint" class="panel hint" aria-labelledby="hint-title" aria-live="polite">
    <header>
      <h2 id="hint-title">
        if hint is :deduction(..) { <span class="letter">"A"</span> }
        {@name}
      </h2>
      <Tool label="Close the hint" icon={icons.x} on.click={hints.close()}/>
    </header>
    match hint {
      :mistake(_) => {
        <p>"This count isn't right, so anything that you worked out from it may be off too."</p>
        <button class="primary" on.click={press(event)}>"Erase it"</button>
      }
      :deduction(_, count) => {
        if hints.shows_working and hints.worked is some(explanation) {
          for i, column in explanation.columns key i { <Working column={column}/> }
          if explanation.columns.size == 2 { <p class="verdict">"Only {count} fits both."</p> }
        } else {
          <Nudge/>
        }
        // This is one button throughout, so that it keeps the focus.
        <button class="primary" on.click={press(event)}>
          if hints.shows_working { "Enter {count}" } else { "Show the working" }
        </button>
      }
    }
  </section>
}

view Nudge() {
  live is_squeeze = hints.worked?.columns.size == 2

  <p class="nudge">
    if @is_squeeze {
      "Squeeze this count: find the most that it can be, and the least."
    } else if hints.tallies.size == 1 {
      "One tally settles this count, with what you have already."
    } else {
      "Add and subtract these tallies, so that their overlaps cancel."
    }
  </p>
  <ul>
    for tally in hints.tallies key tally { <Source tally={tally}/> }
  </ul>
}

view Source(tally: Tally) {
  <li on.pointerenter={lights.point_at(tally)} on.pointerleave={lights.point_at(none)}>
    <Footprint terms={[Term { sign: 1, tally }]}/>
    <span><b>"{crew.author_of(tally).title}: "</b>{crew.sentence_for(tally)}</span>
  </li>
}
