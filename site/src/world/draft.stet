// The room that she's building, as she has taped it so far.
import json { Json }
import ../rules/answer { Answer, Label, Retaping, Tape }
import ./design { Design, FloorIndex, Switches, walls_to_tape }
import ./levels { levels }

// Its tapes include any that don't fit this floor, so that trying a floor never loses one.
pub data Draft { floor: FloorIndex = 0, tapes: List<Tape> = [], switches: Switches = Switches {} }
pub Draft is Json

// There's a tape for every two walls. One that has brought its letter from a larger floor takes the
// place of an unused one.
pub fn Draft.labels(self) -> List<Label> {
  answer = @answer()
  unused = Label.all.filter(label => answer.labeled(label) is none)
  spares = unused[..answer.walls.size / 2 - answer.tapes.size]
  Label.all.filter(label => not unused.has(label) or spares.has(label))
}

// Those of her tapes that fit this floor, on a plan whose every wall may be taped.
pub fn Draft.answer(self) -> Answer { Answer.restored(walls_to_tape(@floor), @tapes) }

// The letters of the tapes that are waiting for a floor that they fit.
pub fn Draft.set_aside(self) -> List<Label> {
  // No tape goes missing from the plan unless she's told.
  claim every label: Label {
    result.has(label)
      == (@tapes.any(tape => tape.label == label)
        and @answer().tapes.all(tape => tape.label != label))
  }

  answer = @answer()
  Label.all.filter(label => answer.labeled(label) is none and @tapes.any(it => it.label == label))
}

// It changes the draft's own list, and not the plan's, so those that are set aside keep their places.
pub fn Draft.retape(edit self, change: Retaping) {
  claim @floor == old @floor and @switches == old @switches

  match change {
    :join(label, first, second) => {
      var plan = @answer()
      if not plan.join(label, first, second) { return }
      joined = plan.tapes.last() else panic("it has just been stuck on")
      @tapes.retain(tape => tape.is_apart_from(joined))
      @tapes.push(joined)
    }
    :peel(label) => @tapes.retain(tape => tape.label != label)
    :set_flipped(label, is_flipped) => for edit tape in @tapes {
      if tape.label == label { tape.seam.is_flipped = is_flipped }
    }
  }
}

pub fn Draft.design(self) -> Design {
  claim result.floor == @floor and result.switches == @switches
  claim result.room.seams == @answer().tapes.map(tape => tape.seam)

  Design.joined(@floor, @answer().tapes.map(tape => tape.seam), @switches)
    else panic("an answer's tapes keep the rules of a room")
}

// A wall's name goes by its index on every floor, so the tapes need no change.
pub fn Draft.choose_floor(edit self, floor: FloorIndex) {
  claim @floor == floor and @switches == old @switches and @tapes == old @tapes

  @floor = floor
}

// `made` is the plan as she last taped it, on any floor. Each of its tapes is on this floor's plan,
// letter, flip and all, exactly when the floor has both of its walls at one length.
pub proof fn tapes_follow_her(draft: Draft, made: Answer, tape: Tape) {
  require draft.tapes == made.tapes

  spec walls = levels[draft.floor].floor.room.walls
  spec length = walls.get(tape.seam.first)?.length
  spec does_fit = length is not none and length == walls.get(tape.seam.second)?.length
  claim draft.answer().tapes.has(tape) == (made.tapes.has(tape) and does_fit)
}
