// One column of a hint's arithmetic. Beside each line are the cells that it adds or subtracts.
import ../cursor
import ../game
import ../rules/crew
import ../rules/explanation { Column, signed }
import ../rules/progress { settled_count }
import ../rules/working { Term, negated }
import ./footprint { Footprint }

pub view Working(column: Column) {
  live settled =
    game.puzzle.cells.filter(cell => settled_count(game.puzzle, game.sheet, cell) is not none)
  live blanks = game.puzzle.cells.filter(cell => not @settled.has(cell))

  <div class="working">
    for i, term in column.terms key i { <TermLine term={term}/> }
    if not column.settled.is_empty() {
      <div class="line">
        <Footprint terms={negated(column.terms)} without={@blanks}/>
        <span class="words">
          "Take off the settled counts " <small>"({column.settled_sum()})"</small>
        </span>
        <b class="amount">{with_sign(-column.settled.sum())}</b>
      </div>
    }
    <div class="line foot">
      <Footprint terms={column.terms} without={@settled}/>
      <span class="words">
        <b class="unknowns">{column.expression()}</b>" {column.relation.words}"
      </span>
      <b class="amount">{signed(column.remainder())}</b>
    </div>
    <p class="conclusion">{column.conclusion()}</p>
  </div>
}

view TermLine(term: Term) {
  <div
    class="line"
    on.pointerenter={cursor.point_at(term.tally)}
    on.pointerleave={cursor.point_at(none)}
  >
    <Footprint terms={[term]}/>
    match term.tally {
      :total(group, birds) => {
        <span class="words">
          {crew.name_of(group)} <small>" ({crew.counter_of(group).title})"</small>
        </span>
        <b class="amount">
          if term.sign > 0 { "+{birds}" } else { "−{birds}" }
        </b>
      }
      :more(..) => {
        <span class="words">
          {crew.sentence_for(term.tally)} <small>" That's a lead of at least 1."</small>
        </span>
        <b class="amount">{with_sign(term.sign)}</b>
      }
    }
  </div>
}

fn with_sign(number: Int) -> Text {
  if number >= 0 { "+{number}" } else { signed(number) }
}
