// The room that she's building, as she has taped it so far.
import json { Json }
import ../rules/answer { Answer, Label, Retaping, Tape, are_all_apart, is_retaped, retape }
import ../rules/room { Seam }
import ./design { Design, FloorIndex, Switches, walls_to_tape }
import ./levels { levels }

// Its tapes include any that don't fit this floor, so that trying a floor never loses one.
pub data Draft { floor: FloorIndex = 0, tapes: List<Tape> = [], switches: Switches = Switches {} }
pub Draft is Json

// There's a tape for every two walls. One that has brought its letter from a larger floor takes the
// place of an unused one.
pub fn Draft.labels(self) -> List<Label> {
  answer = @answer()
  unused = Label.all.filter(label => answer.labeled(label) is none)
  spares = unused[..answer.walls.size / 2 - answer.tapes.size]
  Label.all.filter(label => not unused.has(label) or spares.has(label))
}

// Those of her tapes that fit this floor, on a plan whose every wall may be taped.
pub fn Draft.answer(self) -> Answer { Answer.restored(walls_to_tape(@floor), @tapes) }

// The letters of the tapes that are waiting for a floor that they fit.
pub fn Draft.set_aside(self) -> List<Label> {
  // No tape goes missing from the plan unless she's told.
  claim every label: Label {
    result.has(label)
      == (@tapes.any(tape => tape.label == label)
        and @answer().tapes.all(tape => tape.label != label))
  }

  answer = @answer()
  Label.all.filter(label => answer.labeled(label) is none and @tapes.any(it => it.label == label))
}

// It changes the draft's own list, so the tapes that are set aside keep their places in it.
pub fn Draft.retape(edit self, change: Retaping) -> Bool {
  claim @floor == old @floor and @switches == old @switches
  claim if are_all_apart(old @tapes) { are_all_apart(@tapes) }

  // A tape leaves only if she peels it off, or a new one takes its letter or one of its walls.
  claim every tape in old @tapes {
    turned = Tape { ..tape, seam: Seam { ..tape.seam, is_flipped: not tape.seam.is_flipped } }
    is_replaced = change is :join(label, first, second)
      and Seam { first, second }.fits(walls_to_tape(@floor))
      and (label == tape.label or tape.seam.touches(first) or tape.seam.touches(second))
    @tapes.has(tape) or @tapes.has(turned) or change == :peel(tape.label) or is_replaced
  }

  spec walls = walls_to_tape(old @floor)
  claim result == if change is :join(_, first, second) { Seam { first, second }.fits(walls) }
  claim if result {
    is_retaped(old @tapes, @tapes, (old self).answer(), change)
  } else {
    @tapes == old @tapes
  }

  retape(edit @tapes, walls_to_tape(@floor), change)
}

pub fn Draft.design(self) -> Design {
  claim result.floor == @floor and result.switches == @switches
  claim result.room.seams == @answer().tapes.map(tape => tape.seam)

  Design.joined(@floor, @answer().tapes.map(tape => tape.seam), @switches)
    else panic("an answer's tapes keep the rules of a room")
}

// A wall's name goes by its index on every floor, so the tapes need no change.
pub fn Draft.choose_floor(edit self, floor: FloorIndex) {
  claim @floor == floor and @switches == old @switches and @tapes == old @tapes

  @floor = floor
}

// Each of a draft's tapes is on this floor's plan, letter, flip and all, exactly when the floor has
// both of its walls at one length. Only a draft that was changed by hand has tapes that clash.
pub proof fn tapes_follow_her(draft: Draft, tape: Tape) {
  require are_all_apart(draft.tapes)

  spec walls = levels[draft.floor].floor.room.walls
  spec length = walls.get(tape.seam.first)?.length
  spec are_equal = length is not none and length == walls.get(tape.seam.second)?.length
  spec does_fit = are_equal and tape.seam.first != tape.seam.second
  claim draft.answer().tapes.has(tape) == (draft.tapes.has(tape) and does_fit)

  // The rest are set aside. So they're no part of the room, whose seams are just the plan's.
  claim if draft.tapes.has(tape) { draft.set_aside().has(tape.label) == not does_fit }
}
