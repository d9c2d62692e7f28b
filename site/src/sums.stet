// The player's own work on the slate: which sum is being filled, and what the two come to.
import ./cursor { Scene }
import ./game
import ./moves
import ./moving_on { lasting }
import ./rules/explanation { explain_slate }
import ./rules/limits { finding_from }
import ./rules/slate { Refusal, Side, Slate }
import ./rules/table { Group }
import ./rules/working { Sign }

pub var chosen = Side.first

// A refusal is about one press of Add or Subtract, so choosing the other sum ends it too.
live refused = lasting<Refusal, (Scene, Side)>((cursor.scene, @chosen))
pub live refusal = @refused.value

live slate = game.sheet.slate
pub live worked = explain_slate(@slate, game.puzzle.tallies, game.puzzle.cells, game.known)
pub live finding = finding_from(@slate, game.puzzle.tallies, game.puzzle.cells, game.known)
pub live is_empty = @slate == Slate {}

task start_with_first {
  restart on game.voyage

  @chosen = :first
}

pub fn letter_of(group: Group) -> Text? { @worked.letters.get(try group.cell()) }

pub fn choose(side: Side) { @chosen = side }

pub fn put(sign: Sign) {
  moves.put_on_slate(@chosen, sign) catch refusal { @refused.set(refusal) }
}
