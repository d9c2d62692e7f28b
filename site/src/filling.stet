// Fill, and what it says of its last press.
import ./cursor { Scene }
import ./game
import ./moving_on { lasting }

live boxes_filled = lasting<Int, Scene>(cursor.scene)

pub live message: Text? = match @boxes_filled.value {
  none => none
  some(0) => "Nothing to fill."
  some(boxes) => "Filled {boxes.with_noun("box", "boxes")}."
}

pub fn press() {
  // Another tab may just have written in a last blank, or finished the table.
  game.catch_up()
  if game.is_solved { return }
  @boxes_filled.set(game.fill_last_blanks())
}
