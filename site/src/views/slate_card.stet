// The panel that sets out the slate's two sums.
import ../game
import ../rules/slate { Side }
import ../sums
import ./arithmetic { SlateWorking }

pub view SlateCard() {
  <section class="panel slate" aria-labelledby="slate-title" tabindex="-1">
    <fieldset disabled={game.is_solved}>
      <header>
        <h2 id="slate-title">"Your slate"</h2>
        <button class="ghost small" disabled={sums.is_empty} on.click={sums.wipe()}>
          "Wipe the slate"
        </button>
      </header>
      for side in Side.all {
        column = sums.worked.columns[Int(side)]
        <section class="sum" class.chosen={side == sums.chosen} data-side={side.name}>
          <h3>{side.label}</h3>
          if column.terms.is_empty() {
            <p class="muted">"No tallies yet."</p>
          } else {
            <SlateWorking
              column={column}
              on.remove={sums.remove(side, value, column.terms[value])}
            />
          }
        </section>
      }
    </fieldset>
  </section>
}
