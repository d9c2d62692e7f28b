// Fill, and what it says of its last press.
import ./cursor { Scene }
import ./game

// How many boxes were filled, and what the player was looking at just afterward.
var outcome: (Scene, Int)? = none

pub live message: Text? = match @outcome?.1 {
  none => none
  some(0) => "Nothing to fill."
  some(boxes) => "Filled {boxes.with_noun("box", "boxes")}."
}

task forget_outcome {
  run while @outcome is some((about, _)) and about != cursor.scene

  @outcome = none
}

pub fn press() {
  // Another tab may just have written in a last blank, or finished the table.
  game.catch_up()
  if game.is_solved { return }
  boxes = game.fill_last_blanks()
  @outcome = (copy cursor.scene, boxes)
}
