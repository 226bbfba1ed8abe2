// Where she is. A puzzle keeps her tapes and paint, and can be solved. The workshop has nothing to
// solve, and keeps only her draft.
import ./puzzle { Puzzle }

pub type Place = puzzle(Puzzle) | workshop

// The number that her work here is saved under, if it's saved.
pub fn Place.number(self) -> Int? {
  match self {
    :puzzle(puzzle) => puzzle.number()
    :workshop => none
  }
}
