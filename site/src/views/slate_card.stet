// The panel that sets out the slate's two sums, and what they show.
import ../game
import ../moves
import ../rules/crew
import ../rules/limits { Limits }
import ../rules/slate { Side }
import ../sums
import ./arithmetic { SlateWorking }

pub view SlateCard() {
  <section class="panel slate" aria-labelledby="slate-title" tabindex="-1">
    <fieldset disabled={game.is_solved}>
      <header>
        <h2 id="slate-title">"Your slate"</h2>
        <button class="ghost small" disabled={sums.is_empty} on.click={moves.wipe_slate()}>
          "Wipe the slate"
        </button>
      </header>
      <Findings/>
      for side in Side.all {
        column = sums.worked.columns[Int(side)]
        <section class="sum" class.chosen={side == sums.chosen} data-side={side.name}>
          <h3>{side.label}</h3>
          if column.terms.is_empty() {
            <p class="muted">"No tallies yet."</p>
          } else {
            <SlateWorking
              column={column}
              on.remove={moves.remove_line(side, value, column.terms[value])}
            />
          }
        </section>
      }
    </fieldset>
  </section>
}

// These come before the working, so that a long sum doesn't push an offer out of sight.
view Findings() {
  <div class="findings" aria-live="polite">
    match sums.finding {
      :contradiction => <Warning/>
      :limits(boxes) => if not boxes.is_empty() {
        <ul>
          for box in boxes.sorted_by(box => box.offer() is none) key box.at {
            <BoxLimits box={box}/>
          }
        </ul>
      }
    }
  </div>
}

// A phone has this beside the foot, since the panel is far below the grids.
pub view FirstFinding() {
  match sums.finding {
    :contradiction => <Warning/>
    :limits(boxes) => if boxes.first_where(box => box.offer() is not none) is some(box) {
      // The key draws the next offer anew, so that a double click can't take two
      // (double_click.stet).
      <div class="offer" key={box.at}><Offer box={box}/></div>
    }
  }
}

view Warning() {
  <p class="danger">"Something you've entered can't be right."</p>
}

view BoxLimits(box: Limits) {
  live letter = sums.worked.letters[game.puzzle.cells[box.at]]

  <li class.offer={box.offer() is not none}>
    <span class="limits"><b>{@letter}</b>" {box.words()}"</span>
    <Offer box={box}/>
  </li>
}

pub view Offer(box: Limits) {
  live cell = game.puzzle.cells[box.at]
  live name = crew.name_of(@cell.group())

  if box.offer() is some(count) {
    <small>{@name}</small>
    <button class="small" aria-description={@name} on.click={moves.enter(@cell, count)}>
      "Enter {count}"
    </button>
  }
}
