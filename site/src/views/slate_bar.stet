// The part of the slate that stays in reach: the sums' feet, and the buttons that fill them.
import icons { Icon }
import ../game
import ../rules/slate { Side }
import ../sums
import ./slate_card { FirstFinding }

pub view SlateBar() {
  <div class="slate-bar" role="group" aria-label="Sums">
    <div class="outcome" tabindex="-1">
      <div class="feet" role="status">
        for side in Side.all {
          column = sums.worked.columns[Int(side)]
          <p class.chosen={side == sums.chosen}>
            <span class="name">"{side.label}: "</span>
            if column.terms.is_empty() {
              <span class="muted">"Pick a total or a comparison, and add or subtract it."</span>
            } else {
              <b>{column.foot()}</b>
            }
          </p>
        }
      </div>
      <div class="first-finding"><FirstFinding/></div>
    </div>
    <div class="segmented" role="group" aria-label="Sum to fill">
      for side in Side.all {
        <button aria-pressed={side == sums.chosen} on.click={sums.choose(side)}>
          {side.label}
        </button>
      }
    </div>
    <button class="sign" disabled={game.is_solved} on.click={sums.put(1)}>
      <Icon name={icons.plus}/>"Add"
    </button>
    <button class="sign" disabled={game.is_solved} on.click={sums.put(-1)}>
      <Icon name={icons.minus}/>"Subtract"
    </button>
    <div class="refusal danger" role="status">
      if sums.refusal is some(refusal) { {refusal.reason} }
    </div>
  </div>
}
