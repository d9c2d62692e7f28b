// One tile of a grid, which is a count or a total.
import icons { Icon }
import ../cursor
import ../double_click
import ../game
import ../hints
import ../lights
import ../rules/crew
import ../rules/reading { read_spot }
import ../rules/table { Cell, Group }
import ../rules/tally { Standing, Subtotal }
import ../sums
import ./labels { SailorIcon }

pub view Spot(group: Group) {
  live reading = read_spot(game.puzzle, game.known, group)
  live is_selected = cursor.group == group
  live small_letter = sums.letter_of(group)
  live marking = if @small_letter is some(letter) { " It's {letter} on the slate." } else { "" }

  <button
    id={cursor.id_of(group)}
    class="plain spot"
    class.count={group.cell() is not none}
    class.tallied={@reading is :total(..) | :photograph(_)}
    class.broken={@reading is :total(_, _, :broken)}
    class.cited={hints.uses_total_of(group)}
    class.selected={@is_selected}
    class.lit={lights.light_on(group) > 0}
    class.fewer={lights.light_on(group) < 0}
    class.lettered={@small_letter is not none}
    data-sailor={crew.counter_of(group).name}
    aria-label={crew.name_of(group)}
    aria-description={@reading.sentence(group) + @marking}
    tabindex={if @is_selected { 0 } else { -1 }}
    on.mousedown={double_click.ignore_second_half(event)}
    on.click={
      cursor.select(group)
      cursor.focus()
    }
    on.focus={if not @is_selected { cursor.select(group) }}
  >
    if hints.letter_of(group) is some(letter) { <span class="letter">{letter}</span> }
    if @small_letter is some(letter) { <span class="small-letter">{letter}</span> }
    match @reading {
      :count(some(count)) => <b class="figure entry">"{count}"</b>
      :count(none) => if group.cell() is some(cell) { <Notes cell={cell}/> }
      :photograph(birds) => <Tallied group={group} birds={birds}/>
      :total(birds, so_far, standing) => {
        <Tallied group={group} birds={birds}/>
        <Remainder birds={birds} so_far={so_far} standing={standing}/>
      }
      :missing(so_far) => if game.sheet.jottings.get(group) is some(figure) {
        <span class="figure jotting">"{figure}"</span>
      } else if so_far.blanks == 0 {
        <span class="figure added-up">"{so_far.birds}"</span>
      }
    }
  </button>
}

view Tallied(group: Group, birds: Int) {
  <span class="badge-icon"><SailorIcon sailor={crew.counter_of(group)}/></span>
  <b class="figure">"{birds}"</b>
}

// The corner of a total has a tick, a cross, or how many of its birds are still to be placed.
view Remainder(birds: Int, so_far: Subtotal, standing: Standing) {
  <span class="remainder" data-standing={standing.name}>
    match standing {
      :met => <Icon name={icons.check}/>
      :broken => <Icon name={icons.x}/>
      :open => if so_far.birds > 0 { "{birds - so_far.birds}" }
    }
  </span>
}

view Notes(cell: Cell) {
  live notes = game.sheet.notes_on(cell)

  if not @notes.is_empty() {
    <span class="notes" class.crowded={@notes.size > 6}>
      for count in @notes { <i>"{count}"</i> }
    </span>
  }
}
