// The puzzle that's being played.
import ./rules/voyage { Voyage }

pub live voyage = Voyage { route: :harbor, number: 1 }
pub live puzzle = @voyage.puzzle()
