// The room that she's building, as she has taped it so far.
import json { Json }
import ../rules/answer { Answer, Label, Tape }
import ./design { Design, FloorIndex, Switches, walls_to_tape }

pub data Draft { floor: FloorIndex = 0, tapes: List<Tape> = [], switches: Switches = Switches {} }
pub Draft is Json

// There's a tape for every two walls.
pub fn Draft.labels(self) -> List<Label> {
  List.filled_by(walls_to_tape(@floor).size / 2, index => Label.all[index])
}

// Her tapes, on a plan whose every wall may be taped.
pub fn Draft.answer(self) -> Answer {
  labels = @labels()
  Answer.restored(walls_to_tape(@floor), @tapes.filter(tape => labels.has(tape.label)))
}

pub fn Draft.design(self) -> Design {
  claim result.floor == @floor and result.switches == @switches
  claim result.room.seams == @answer().tapes.map(tape => tape.seam)

  Design.joined(@floor, @answer().tapes.map(tape => tape.seam), @switches)
    else panic("an answer's tapes keep the rules of a room")
}

pub fn Draft.choose_floor(edit self, floor: FloorIndex) {
  claim @floor == floor and @switches == old @switches
  claim if floor == old @floor { @tapes == old @tapes } else { @tapes.is_empty() }

  if floor != @floor { @tapes = [] }
  @floor = floor
}
