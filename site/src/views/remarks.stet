// The comparisons have no number, and so no spot on the grids. Each is listed here as a remark,
// which is the button that has its sentence.
import icons { Icon }
import ../cursor
import ../game
import ../hints
import ../lights
import ../rules/crew
import ../rules/reading { comparisons_in }
import ../rules/tally { Tally }
import ../rules/working { Term }
import ./footprint { Footprint }
import ./labels { SailorIcon }

pub view Remarks() {
  live comparisons = comparisons_in(game.puzzle)

  <section class="panel remarks" aria-labelledby="remarks-title">
    <h2 id="remarks-title">"Overheard in the mess"</h2>
    <ul>
      for tally in @comparisons key tally { <li><Remark tally={tally}/></li> }
    </ul>
  </section>
}

view Remark(tally: Tally) {
  live author = crew.author_of(tally)
  live standing = tally.standing(game.puzzle.cells, game.known)
  live term = Term { sign: 1, tally }

  <button
    class="plain remark"
    class.related={cursor.group.cell() is some(cell) and @term.weight(cell) != 0}
    class.cited={hints.tallies.has(tally)}
    data-standing={@standing.name}
    aria-pressed={cursor.pressed == tally}
    on.click={cursor.toggle_pressed(tally)}
    on.pointerenter={lights.point_at(tally)}
    on.pointerleave={lights.point_at(none)}
  >
    <span class="author"><SailorIcon sailor={@author}/>{@author.title}</span>
    <span class="words">{crew.sentence_for(tally)}</span>
    match @standing {
      :met => <span class="mark success" role="img" aria-label="Matches">
        <Icon name={icons.check}/>
      </span>
      :broken => <span class="mark danger" role="img" aria-label="Doesn't match">
        <Icon name={icons.x}/>
      </span>
      :open => <span class="mark"></span>
    }
    <Footprint terms={[@term]}/>
  </button>
}
