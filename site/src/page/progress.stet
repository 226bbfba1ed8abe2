// Which rooms she has solved. The browser keeps this between visits.
import json { Json }
import storage
import ../rules/answer { Answer }
import ../world/levels { levels }

data Progress { solved: List<Int> = [] }
Progress is Json

live saved = storage.slot("progress", nothing_solved())

// Keep this private. A claim in app.stet lets only its caller open a slot on that key.
fn nothing_solved() -> Progress { Progress {} }

pub fn is_solved(index: Int) -> Bool { @saved.value.solved.has(index) }

pub fn mark_solved(index: Int, answer: Answer) {
  proved require answer.is_right_for(levels[index].floor.room)

  @saved.change(it => {
    if not it.solved.has(index) { it.solved.push(index) }
  })
}

// The first room that isn't solved, counting from `index` and going round again.
pub fn unsolved_from(index: Int) -> Int? {
  List
    .filled_by(levels.size, step => (index + step) % levels.size)
    .first_where(room => not is_solved(room))
}
