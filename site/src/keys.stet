// The keyboard.
import extra/data_table/cells
import widgets/shortcuts { Command }
import ./cursor
import ./filling
import ./hints
import ./moves
import ./rules/layout { Grouping }
import ./rules/tally { Count }
import ./start_over
import ./sums

pub type Action = notes | erase | fill | regroup | add | subtract | hint | close_hint | undo | redo

pub const commands: List<Command<Action>> = [
  Command { id: :notes, label: "Switch between ink and pencil notes", keys: "n" },
  Command { id: :erase, label: "Erase", keys: "backspace" },
  Command { id: :fill, label: "Fill in the last blanks", keys: "f" },
  Command { id: :regroup, label: "Regroup the grids", keys: "g" },
  Command { id: :add, label: "Add a tally on the slate", keys: "plus" },
  Command { id: :subtract, label: "Subtract a tally on the slate", keys: "-" },
  Command { id: :hint, label: "Get a hint, and then its working", keys: "h" },
  Command { id: :close_hint, label: "Close the hint", keys: "escape" },
  Command { id: :undo, label: "Undo", keys: "mod+z" },
  Command { id: :redo, label: "Redo", keys: "mod+shift+z" },
]

// These habits work too, but the help doesn't list them.
const synonyms: List<Command<Action>> = [
  Command { id: :erase, label: "Erase", keys: "delete" },
  Command { id: :redo, label: "Redo", keys: "mod+y" },
  // Most keyboards need Shift to type a plus.
  Command { id: :add, label: "Add a tally on the slate", keys: "shift+plus" },
]

var listener = shortcuts.Listener()

pub fn press(event: KeyEvent) {
  if event.in_text_field or start_over.ask.running { return }
  if @listener.press(event, commands + synonyms) is some(chosen) {
    // Only these two are safe to repeat while their keys are held, since each reverses the other.
    if not event.repeat or chosen is :undo | :redo { run(chosen) }
    return
  }

  if event.ctrl or event.meta or event.alt { return }

  if event.key.parse_digits(10) is some(number) and Count.of(number) is some(digit) {
    if not event.repeat { moves.write(cursor.group, digit) }
  } else if is_arrow(event) and cells.move_for(event.key, false, false) is some(move) {
    event.prevent_default()
    cursor.move(move)
  }
}

pub fn is_arrow(event: KeyEvent) -> Bool { event.key.starts_with("Arrow") }

fn run(chosen: Action) {
  match chosen {
    :notes => moves.toggle_notes()
    :erase => moves.erase(cursor.group)
    :fill => filling.press()
    :regroup => next_grouping()
    :add => sums.put(1)
    :subtract => sums.put(-1)
    :hint => hints.ask()
    :close_hint => hints.close()
    :undo => moves.undo()
    :redo => moves.redo()
  }
}

pub fn next_grouping() {
  claim never uses Storage.set

  cursor.regroup(Grouping.all[(Int(cursor.grouping) + 1) % Grouping.all.size])
  cursor.focus()
}
