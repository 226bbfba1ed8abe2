// Which rooms she has solved. The browser keeps this between visits.
import json { Json }
import storage
import ../rules/answer { Answer }
import ../world/design { Design }
import ../world/levels { levels }
import ../world/puzzle { Puzzle }
import ../world/room_code { number_for }

// These are the rooms' numbers.
data Progress { solved: List<Int> = [] }
Progress is Json

live saved = storage.slot("progress", nothing_solved())

// Keep this function, and keep it private, for the guards on storage in app.stet.
fn nothing_solved() -> Progress { Progress {} }

pub fn is_solved(puzzle: Puzzle) -> Bool { @saved.value.solved.has(puzzle.number()) }

pub fn mark_solved(puzzle: Puzzle, answer: Answer) {
  proved require answer.is_right_for(puzzle.level().floor.room)

  number = puzzle.number()
  @saved.change(it => {
    if not it.solved.has(number) { it.solved.push(number) }
  })
}

pub fn forget(design: Design) {
  number = number_for(design)
  @saved.change(it => it.unmark(number))
}

fn Progress.unmark(edit self, number: Int) {
  // It solves nothing, and every other room keeps its mark.
  claim every room: Int {
    @solved.has(room) == ((old @solved).has(room) and room != number)
  }

  @solved.retain(room => room != number)
}

// The first of the nine that isn't solved, counting from `index` and going round again.
pub fn unsolved_from(index: Int) -> Puzzle? {
  List
    .filled_by(levels.size, step => Puzzle.one_of_nine((index + step) % levels.size))
    .first_where(puzzle => not is_solved(puzzle))
}

// Where the page opens, unless a link says otherwise.
pub fn opening_puzzle() -> Puzzle { unsolved_from(0) else :one_of_nine(0) }
