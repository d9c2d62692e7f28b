// The player's own work on the slate: which sum is being filled, and what the two come to.
import ./cursor { Scene }
import ./game
import ./moving_on { lasting }
import ./rules/explanation { explain_slate }
import ./rules/limits { finding_from }
import ./rules/slate { Refusal, Side, Slate, refusal_of, total_at }
import ./rules/table { Group }
import ./rules/working { Sign, Term }

pub var chosen = Side.first

// A refusal is about one press of Add or Subtract, so choosing the other sum ends it too.
live refused = lasting<Refusal, (Scene, Side)>((cursor.scene, @chosen))
pub live refusal = @refused.value

live slate = game.sheet.slate
pub live worked = explain_slate(@slate, game.puzzle.tallies, game.puzzle.cells, game.known)
pub live finding = finding_from(@slate, game.puzzle.tallies, game.puzzle.cells, game.known)
pub live is_empty = @slate == Slate {}

task start_with_first {
  restart on game.voyage

  @chosen = :first
}

pub fn letter_of(group: Group) -> Text? { @worked.letters.get(try group.cell()) }

pub fn choose(side: Side) { @chosen = side }

// Adds the pressed comparison or the selected total to the chosen sum, or subtracts it.
pub fn put(sign: Sign) {
  // Otherwise a sum that another tab has just filled would refuse a line without saying why.
  game.catch_up()
  if game.is_solved { return }
  tally = cursor.pinned
    else (total_at(cursor.group, game.puzzle.tallies) catch why { return @refused.set(why) })

  term = Term { sign, tally }
  if refusal_of(term, @slate.sum(@chosen)) is some(why) { return @refused.set(why) }
  game.change_slate(:put(@chosen, term))
}

pub fn remove(side: Side, at: Size, line: Term) { game.change_slate(:remove(side, at, line)) }

pub fn wipe() { game.change_slate(:wipe(@slate)) }
