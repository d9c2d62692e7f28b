// Fill, and what it says of its last press.
import ./cursor { Scene }
import ./moves
import ./moving_on { lasting }

live boxes_filled = lasting<Int, Scene>(cursor.scene)

pub live message: Text? = match @boxes_filled.value {
  none => none
  some(0) => "Nothing to fill."
  some(boxes) => "Filled {boxes.with_noun("box", "boxes")}."
}

pub fn press() {
  if moves.fill_last_blanks() is some(boxes) { @boxes_filled.set(boxes) }
}
