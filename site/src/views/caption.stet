// Says in words what the selected spot is, and how it stands.
import ../cursor
import ../game
import ../rules/crew
import ../rules/reading { read_spot }

pub view Caption() {
  <p class="caption" role="status">
    <strong>{crew.name_of(cursor.group)}</strong>
    <span>{read_spot(game.puzzle, game.known, cursor.group).sentence(cursor.group)}</span>
  </p>
}
