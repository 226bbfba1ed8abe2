// The tapes on the plan. In a puzzle they're her answer, which the browser keeps between visits. In
// the workshop they're her draft's.
import json { Json }
import storage
import ../rules/answer { Answer, Label, Retaping, Tape }
import ../world/design { Design }
import ../world/puzzle { Puzzle }
import ../world/room_code { number_for }
import ./draft_store
import ./game
import ./picks
import ./room_store
import ./work

data SavedTapes { rooms: Map<Int, List<Tape>> = Map() }
SavedTapes is Json

live saved = storage.slot("tapes", SavedTapes {})

pub live answer = match game.place {
  :puzzle(puzzle) => Answer.restored(
    game.level.floor.room.walls,
    (@saved.value.rooms.get(puzzle.number()) else []).filter(tape => @labels.has(tape.label)),
  )
  :workshop => draft_store.draft.answer()
}

// A room has one tape for each of its seams.
pub live labels = match game.place {
  :puzzle(_) => List.filled_by(game.level.floor.room.seams.size, index => Label.all[index])
  :workshop => draft_store.draft.labels()
}

pub fn pick(wall: Int) {
  first = picks.wall else return picks.pick_wall(wall)
  if wall == first { return picks.drop() }
  label = label_for(first, wall)
  if retape(:join(label, first, wall)) { picks.drop() } else { picks.mark_misfit(wall) }
}

// Unless she has chosen one, it's the first tape that will be free once these two walls are bare.
fn label_for(one: Int, other: Int) -> Label {
  in_use = @answer.tapes.filter(tape => not tape.seam.touches(one) and not tape.seam.touches(other))
  free = @labels.first_where(label => in_use.all(tape => tape.label != label))
  picks.label else free else panic("a room has a tape for every two open walls")
}

pub fn peel(label: Label) { retape(:peel(label)) }

pub fn set_flipped(label: Label, is_flipped: Bool) { retape(:set_flipped(label, is_flipped)) }

// Changes the tapes on the plan, and saves them. Returns false if the change is refused.
fn retape(change: Retaping) -> ignorable Bool {
  match game.place {
    :puzzle(puzzle) => retape_answer(puzzle, change)
    :workshop => draft_store.revise(draft => draft.retape(change))
  }
}

fn retape_answer(puzzle: Puzzle, change: Retaping) -> Bool {
  var revised = copy @answer
  is_accepted = revised.retape(change)
  number = puzzle.number()
  work.save(@saved, it => it.rooms[number] = copy revised.tapes)
  room_store.keep_listed(puzzle)
  is_accepted
}

pub fn forget(design: Design) {
  number = number_for(design)
  work.save(@saved, it => _ = it.rooms.swap_remove(number))
}
