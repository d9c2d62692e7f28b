// The toolbar above the grids, and the keypad below them.
import icons { Icon }
import widgets/tabs
import ../cursor
import ../double_click
import ../filling
import ../game
import ../hints
import ../history
import ../keys
import ../moves
import ../rules/layout { Grouping }
import ../rules/progress { broken_tallies }
import ../rules/sheet { Sheet }
import ../start_over

pub view Toolbar() {
  <div class="toolbar">
    <GroupingTabs/>
    <Progress/>
    <Tools/>
  </div>
}

pub view GroupingTabs() {
  claim never uses Storage.set

  // The tabs keep the arrow keys to themselves.
  <div on.keydown={if keys.is_arrow(event) { event.stop_propagation() }}>
    <tabs.Tabs
      id="grouping"
      aria-label="Grouping"
      items={Grouping.all}
      selected={cursor.grouping}
      on.select={cursor.regroup(value)}
    >
      view label(grouping) { {grouping.label} }
    </tabs.Tabs>
  </div>
}

pub view Tools() {
  <div class="tools">
    <Tool label="Undo" icon={icons.undo_2} disabled={not history.can_undo} on.click={moves.undo()}/>
    <Tool label="Redo" icon={icons.redo_2} disabled={not history.can_redo} on.click={moves.redo()}/>
    <Tool
      label="Start over"
      icon={icons.trash_2}
      disabled={game.sheet == Sheet()}
      on.click={start_over.ask()}
    />
    <button
      class="primary"
      disabled={game.is_solved}
      on.click={double_click.press_once(:toolbar, event, () => hints.ask())}
    >
      <Icon name={icons.lightbulb}/>"Hint"
    </button>
  </div>
}

view Progress() {
  live broken = broken_tallies(game.puzzle, game.known)

  <p class="progress" class.danger={@broken > 0} class.success={game.is_solved} role="status">
    if game.is_solved {
      "Every tally matches"
    } else if @broken > 0 {
      "{@broken.with_noun("tally doesn't", "tallies don't")} match"
    } else {
      "{game.known.count(count => count is not none)} of {game.known.size} counts settled"
    }
  </p>
}

pub view Tool(label: Str, icon: icons.Drawing, ...button) {
  <button class="ghost icon" aria-label={label} data-tip={label} ...><Icon name={icon}/></button>
}

pub view Keypad() {
  live is_locked = not moves.can_write(cursor.group)

  <div class="keypad" class.noting={moves.is_noting} role="group" aria-label="Keypad">
    for digit in 0..=9 {
      <button class="digit" disabled={@is_locked} on.click={moves.write(cursor.group, digit)}>
        "{digit}"
      </button>
    }
    <button
      aria-label="Erase"
      data-tip="Erase"
      disabled={@is_locked}
      on.click={moves.erase(cursor.group)}
    >
      <Icon name={icons.eraser}/>
    </button>
    <button
      aria-label="Notes"
      data-tip="Pencil in the counts that might fit"
      aria-pressed={moves.is_noting}
      on.click={moves.toggle_notes()}
    >
      <Icon name={icons.pencil}/><span>"Notes"</span>
    </button>
    <button
      data-tip="Fill in each total's last blank"
      disabled={game.is_solved}
      on.click={filling.press()}
    >
      "Fill"
    </button>
    <p class="filled" role="status">
      if filling.message is some(message) { {message} }
    </p>
  </div>
}
