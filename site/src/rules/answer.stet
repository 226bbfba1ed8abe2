// The player's answer is a few labeled tapes, each of which joins two walls on her plan.
import json { Json }
import ./room { Exit, Room, Seam, Wall }

// The largest room has four seams.
pub table Label | letter: Str | color: Literal {
  a             | "A"         | "#c42847"
  b             | "B"         | "#1668b8"
  c             | "C"         | "#17804f"
  d             | "D"         | "#a8620a"
}

pub data Tape { key label: Label, seam: Seam }
pub Tape is Json

// An answer may be unfinished or wrong, but it never breaks the rules of a room.
pub type Answer { pub readonly walls: List<Wall>, pub readonly tapes: List<Tape> }
  claim every tape in @tapes { tape.seam.fits(@walls) }
  claim are_all_apart(@tapes)

// Whether no two tapes share a letter or a wall.
pub spec fn are_all_apart(tapes: [Tape]) -> Bool {
  every later in 0..tapes.size {
    every earlier in 0..later { tapes[earlier].is_apart_from(tapes[later]) }
  }
}

pub fn Tape.is_apart_from(self, other: Tape) -> Bool {
  spec shares_a_wall = any wall in [@seam.first, @seam.second] {
    wall == other.seam.first or wall == other.seam.second
  }

  claim result == not (@label == other.label or shares_a_wall)

  @label != other.label and @seam.is_apart_from(other.seam)
}

pub fn Answer.new(walls: [Wall]) -> Answer {
  claim result.walls == walls and result.tapes.is_empty()

  Answer { walls, tapes: [] }
}

// Puts a tape on, in place of any that has its label or one of its walls. Returns false if those
// walls can't be joined.
pub fn Answer.stick(edit self, tape: Tape) -> Bool {
  claim result == tape.seam.fits(@walls)
  claim @walls == old @walls

  // The tapes that aren't in its way stay, and no other appears.
  spec kept = (old @tapes).filter(other => other.is_apart_from(tape))
  claim if result { @tapes == kept + [tape] } else { identical(self, old self) }

  if not tape.seam.fits(@walls) { return false }
  put_on(edit @tapes, tape)
  true
}

// Saved tapes may be from another floor, or changed by hand, so any that breaks a rule is left off.
pub fn Answer.restored(walls: [Wall], tapes: [Tape]) -> Answer {
  claim result.walls == walls

  // It has just the tapes that fit, so an answer that she made on these walls comes back whole.
  claim if are_all_apart(tapes) { result.tapes == tapes.filter(tape => tape.seam.fits(walls)) }

  var answer = Answer(walls)
  for at, tape in tapes {
    invariant if are_all_apart(tapes) {
      answer.tapes == tapes[..at].filter(it => it.seam.fits(walls))
    }

    _ = answer.stick(tape)
  }

  answer
}

// What she can do to the tapes on a plan.
pub type Retaping =
  | join(label: Label, first: Int, second: Int)
  | peel(label: Label)
  | set_flipped(label: Label, is_flipped: Bool)

// What a change that's accepted does to a list of tapes, of which `plan` has those that she can
// see. The others keep their flips and their order, and no tape appears but the one that she
// sticks.
pub spec fn is_retaped(before: [Tape], after: [Tape], plan: Answer, change: Retaping) -> Bool {
  match change {
    :join(label, first, second) => {
      // The tape is flipped exactly when those two walls already had a flipped one.
      is_flipped = plan.says(first, Exit { partner: second, is_flipped: true })
      joined = Tape { label, seam: Seam { first, second, is_flipped } }
      after == before.filter(tape => tape.is_apart_from(joined)) + [joined]
    }
    :peel(label) => after == before.filter(tape => tape.label != label)
    :set_flipped(label, is_flipped) => after == before.map(tape => {
      if tape.label == label {
        Tape { label, seam: Seam { ..tape.seam, is_flipped } }
      } else {
        tape
      }
    })
  }
}

// This changes an answer's tapes and a draft's alike, so some of `tapes` may not fit `walls`.
// Returns false if she has picked two walls that can't be joined.
pub fn retape(edit tapes: List<Tape>, walls: [Wall], change: Retaping) -> Bool {
  match change {
    :join(label, first, second) => {
      if not Seam { first, second }.fits(walls) { return false }
      is_flipped = Answer.restored(walls, tapes).has_flip_between(first, second)
      put_on(edit tapes, Tape { label, seam: Seam { first, second, is_flipped } })
    }
    :peel(label) => tapes.retain(tape => tape.label != label)
    :set_flipped(label, is_flipped) => for edit tape in tapes {
      if tape.label == label { tape.seam.is_flipped = is_flipped }
    }
  }

  true
}

fn put_on(edit tapes: List<Tape>, tape: Tape) {
  tapes.retain(other => other.is_apart_from(tape))
  tapes.push(tape)
}

fn Answer.has_flip_between(self, one: Int, other: Int) -> Bool {
  @tapes.any(tape => tape.seam.is_flipped and tape.seam.touches(one) and tape.seam.touches(other))
}

pub fn Answer.retape(edit self, change: Retaping) -> Bool {
  claim @walls == old @walls
  claim result == if change is :join(_, first, second) { Seam { first, second }.fits(@walls) }
  claim if result {
    is_retaped(old @tapes, @tapes, old self, change)
  } else {
    identical(self, old self)
  }

  // Whichever walls she picks, no pair that stays together has its flip changed.
  claim if change is :join(_, _, _) {
    every before in old @tapes {
      every after in @tapes {
        if after.seam.touches(before.seam.first) and after.seam.touches(before.seam.second) {
          after.seam.is_flipped == before.seam.is_flipped
        }
      }
    }
  }

  retape(edit @tapes, @walls, change)
}

pub fn Answer.labeled(self, label: Label) -> Tape? {
  @tapes.first_where(tape => tape.label == label)
}

pub fn Answer.tape_on(self, wall: Int) -> Tape? {
  @tapes.first_where(tape => tape.seam.touches(wall))
}

// The room that the answer describes, or none while an open wall has no tape.
pub fn Answer.as_room(self) -> Room? {
  claim (result is not none) == every wall in 0..@walls.size {
    if @walls[wall].is_open { @tapes.any(tape => tape.seam.touches(wall)) }
  }

  claim if result is some(room) {
    room.walls == @walls and room.seams == @tapes.map(tape => tape.seam)
  }

  Room.joined(@walls, @tapes.map(tape => tape.seam))
}

// Whether the room really has this tape's seam.
pub fn Tape.holds_in(self, room: Room) -> Bool {
  spec backward = Seam { ..@seam, first: @seam.second, second: @seam.first }
  claim result == (room.seams.has(@seam) or room.seams.has(backward))

  room.exit(@seam.first) == Exit { partner: @seam.second, is_flipped: @seam.is_flipped }
}

// A doorway that she has taped wrongly, if there is one.
pub fn Answer.mistaken_wall(self, room: Room) -> Int? {
  claim (result is none) == @tapes.all(tape => tape.holds_in(room))

  @tapes.first_where(tape => not tape.holds_in(room))?.seam.first
}

pub spec fn Answer.says(self, wall: Int, exit: Exit) -> Bool {
  @tapes.any(tape => tape.seam.leads(wall, exit))
}

pub fn Answer.is_right_for(self, room: Room) -> Bool {
  // It's right exactly when it gives every wall the partner and the flip that the room does.
  claim result == every wall: Int {
    every exit: Exit { @says(wall, exit) == (room.exit(wall) == exit) }
  }

  if room.seams.first_where(seam => @tape_on(seam.first) is none) is some(missed) {
    spec exit = Exit { partner: missed.second, is_flipped: missed.is_flipped }
    prove room.exit(missed.first) == exit and not @says(missed.first, exit)
    return false
  }

  @tapes.all(tape => tape.holds_in(room))
}

// Two answers with the same pairings and flips get the same verdict. They may differ in their
// labels, in the order of their tapes, and in which wall of a pair was picked first.
pub proof fn labels_do_not_matter(one: Answer, other: Answer, room: Room) {
  require every wall: Int {
    every exit: Exit { one.says(wall, exit) == other.says(wall, exit) }
  }

  claim one.is_right_for(room) == other.is_right_for(room)
}

// A finished answer is wrong exactly when it has a doorway to show, and that's never one that her
// model has right.
pub proof fn a_wrong_answer_shows_a_wrong_doorway(answer: Answer, room: Room, model: Room) {
  require answer.walls == room.walls and answer.as_room() == model

  claim (answer.mistaken_wall(room) is none) == answer.is_right_for(room)
  claim if answer.mistaken_wall(room) is some(wall) { model.exit(wall) != room.exit(wall) }
}
