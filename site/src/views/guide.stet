// How to play. It has the hint's place while there's no hint.
import widgets/shortcuts
import ../keys
import ../rules/crew { Sailor }
import ./labels { SailorIcon }

// The others only compared, and are named beside their remarks.
const counters: List<Sailor> = [:cook, :lookout, :bosun, :captain, :radio]

pub view Guide() {
  <section class="panel guide" aria-labelledby="guide-title">
    <h2 id="guide-title">"How many birds, and where?"</h2>
    <p>
      "Tired warblers have settled on the ship, and every sailor counted them differently. "
      "Fill each empty box with a count of zero or more, so that the colored totals and the "
      "overheard remarks all hold. Only one table fits."
    </p>
    <ul class="crew">
      for sailor in counters {
        <li data-sailor={sailor.name}>
          <SailorIcon sailor={sailor}/><b>{sailor.title}</b>{sailor.habit}
        </li>
      }
    </ul>
    <p>
      "Where a total has just one blank, Fill (F) enters the birds that it has left, all across the "
      "table. A box that this makes a last blank waits for the next press."
    </p>
    <p>
      "To add up tallies yourself, use the slate. Select a total or press a comparison, and then "
      "Add (+) or Subtract (−) it. Blanks that don't cancel get small letters, and the slate says "
      "how small or large each can be. When only one count fits, it offers to enter that."
    </p>
    <details>
      <summary>"Tips and keys"</summary>
      <ul class="tips">
        <li>
          "A total adds up its row or column. The last grid adds up the other grids, box by box."
        </li>
        <li>
          "Select a total to see its boxes. The figure in its corner is how many birds it has left."
        </li>
        <li>
          "Fill trusts your entries, right or wrong. It leaves a last blank alone if its totals disagree, or if no count from 0 to 9 fits."
        </li>
        <li>
          "When no total has just one blank, subtract one from another that overlaps it, or regroup for a fresh look."
        </li>
        <li>"“More” means at least one more. It can squeeze a count against a total."</li>
        <li>
          "The slate holds two sums, so one can give the most that a count can be, and the other the least. It trusts your entries, right or wrong."
        </li>
        <li>
          "A sum holds up to eight lines, and its comparisons must be all added or all subtracted. The opposite sign cancels a line."
        </li>
        <li>"The faint tiles are totals that went missing. You can jot your own figures there."</li>
        <li>"The arrow keys move, and the digits write."</li>
      </ul>
      <shortcuts.Sheet commands={keys.commands}/>
    </details>
  </section>
}
