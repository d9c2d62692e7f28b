// One column of arithmetic, in a hint or on the slate. Beside each line are the cells that it adds
// or subtracts.
import icons
import ../game
import ../lights
import ../rules/crew
import ../rules/explanation { Column }
import ../rules/progress { settled_count }
import ../rules/working { Sign, Term, negated, weight_in }
import ./controls { Tool }
import ./footprint { Footprint }

live settled =
  game.puzzle.cells.filter(cell => settled_count(game.puzzle, game.sheet, cell) is not none)

pub view Working(column: Column) {
  <div class="working">
    for i, term in column.terms key i { <TermLine term={term}/> }
    for sign in [1, -1] {
      <SettledLine column={column} sign={sign}/>
    }
    <div class="line foot">
      <Footprint terms={column.terms} without={@settled}/>
      <span class="words">
        <b class="unknowns">{column.expression()}</b>" {column.relation.words}"
      </span>
      <b class="amount">"{column.remainder()}"</b>
    </div>
    if not column.speaks_for_itself() { <p class="conclusion">{column.conclusion()}</p> }
  </div>
}

// One of the slate's sums. It sends the number of a line that's to be removed.
pub view SlateWorking(column: Column, on.remove: Size) {
  <div class="working removable" tabindex="-1">
    // The key draws every line anew when one goes, so that a double click can't take two
    // (double_click.stet).
    for i, term in column.terms key (i, column.terms.size) {
      <TermLine term={term}>
        <Tool
          label="Remove line {i + 1}"
          aria-description={crew.sentence_for(term.tally)}
          icon={icons.x}
          on.click={on.remove(i)}
        />
      </TermLine>
    }
    for sign in [1, -1] { <SettledLine column={column} sign={sign}/> }
    <div class="line foot">
      <Footprint terms={column.terms} without={@settled}/>
      <b class="words">{column.foot()}</b>
    </div>
  </div>
}

view TermLine(term: Term, children: view()) {
  <div
    class="line"
    on.pointerenter={lights.point_at(term.tally)}
    on.pointerleave={lights.point_at(none)}
  >
    <Footprint terms={[term]}/>
    match term.tally {
      :total(group, birds) => {
        <span class="words">
          {crew.name_of(group)} <small>" ({crew.counter_of(group).title})"</small>
        </span>
        <b class="amount">{signed(term.sign, birds)}</b>
      }
      :more(..) => {
        <span class="words">
          {crew.sentence_for(term.tally)} <small>" That's a lead of at least 1."</small>
        </span>
        <b class="amount">{signed(term.sign, 1)}</b>
      }
    }
    children()
  </div>
}

// Cancels the settled counts that the sum adds, or with a sign of -1, those that it subtracts.
view SettledLine(column: Column, sign: Sign) {
  live counts = column.settled_with(sign)
  live others = game.puzzle.cells.filter(
    cell => not @settled.has(cell) or sign * weight_in(column.terms, cell) < 0
  )

  if not @counts.is_empty() {
    <div class="line">
      <Footprint terms={negated(column.terms)} without={@others}/>
      <span class="words">
        if sign > 0 { "Take off what's settled" } else { "Add back what's settled" }
        if @counts.size > 1 {
          <small>" ({@counts.map(birds => "{birds}").join(" + ")})"</small>
        }
      </span>
      <b class="amount">{signed(-sign, @counts.sum())}</b>
    </div>
  }
}

fn signed(sign: Sign, size: Int) -> Text {
  if sign > 0 { "+{size}" } else { "−{size}" }
}
