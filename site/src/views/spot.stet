// One tile of a grid, which is a count or a total.
import ../cursor
import ../game
import ../rules/crew
import ../rules/table { Cell, Group }
import ./labels { SailorIcon }

pub view Spot(group: Group) {
  live total = game.puzzle.total_of(group)
  live is_selected = cursor.group == group

  <button
    id={cursor.id_of(group)}
    class="plain spot"
    class.count={group.cell() is not none}
    class.tallied={@total is not none}
    class.selected={@is_selected}
    class.lit={group.cell() is some(cell) and cursor.group.has(cell) and not @is_selected}
    data-sailor={crew.counter_of(group).name}
    aria-label={crew.name_of(group)}
    tabindex={if @is_selected { 0 } else { -1 }}
    on.click={cursor.select(group)}
  >
    if @total is some(birds) {
      <span class="badge-icon"><SailorIcon sailor={crew.counter_of(group)}/></span>
      <b class="figure">"{birds}"</b>
    } else if group.cell() is some(cell) {
      <Writing cell={cell}/>
    } else if game.sheet.jottings.get(group) is some(figure) {
      <span class="figure jotting">"{figure}"</span>
    }
  </button>
}

view Writing(cell: Cell) {
  live notes = game.sheet.notes_on(cell)

  if game.sheet.entries.get(cell) is some(count) {
    <b class="figure entry">"{count}"</b>
  } else if not @notes.is_empty() {
    <span class="notes" class.crowded={@notes.size > 6}>
      for count in @notes { <i>"{count}"</i> }
    </span>
  }
}
