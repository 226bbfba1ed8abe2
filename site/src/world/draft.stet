// The room that she's building, as she has taped it so far.
import json { Json }
import ../rules/answer { Answer, Label, Tape }
import ./design { Design, FloorIndex, Switches, walls_to_tape }

// Its tapes include any that don't fit this floor, so that trying a floor never loses one.
pub data Draft { floor: FloorIndex = 0, tapes: List<Tape> = [], switches: Switches = Switches {} }
pub Draft is Json

// There's a tape for every two walls. One that has brought its letter from a larger floor takes the
// place of an unused one.
pub fn Draft.labels(self) -> List<Label> {
  answer = @answer()
  unused = Label.all.filter(label => answer.labeled(label) is none)
  spares = unused[..answer.walls.size / 2 - answer.tapes.size]
  Label.all.filter(label => not unused.has(label) or spares.has(label))
}

// Those of her tapes that fit this floor, on a plan whose every wall may be taped.
pub fn Draft.answer(self) -> Answer { Answer.restored(walls_to_tape(@floor), @tapes) }

// The letters of the tapes that are waiting for a floor that they fit.
pub fn Draft.set_aside(self) -> List<Label> {
  answer = @answer()
  Label.all.filter(label => answer.labeled(label) is none and @tapes.any(it => it.label == label))
}

// Changing the plan's tapes forgets those that were set aside, which a refused pair mustn't do.
pub fn Draft.retape(edit self, tapes: [Tape]) {
  if tapes != @answer().tapes { @tapes = tapes }
}

pub fn Draft.design(self) -> Design {
  claim result.floor == @floor and result.switches == @switches
  claim result.room.seams == @answer().tapes.map(tape => tape.seam)

  Design.joined(@floor, @answer().tapes.map(tape => tape.seam), @switches)
    else panic("an answer's tapes keep the rules of a room")
}

// A wall's name goes by its index on every floor, so the tapes need no change.
pub fn Draft.choose_floor(edit self, floor: FloorIndex) {
  claim @floor == floor and @switches == old @switches and @tapes == old @tapes

  @floor = floor
}
