// A room that can be played and solved.
import ./design { Design, FloorIndex }
import ./level { Level }
import ./levels { levels }
import ./room_code { each_room_has_its_own_code, number_for }

pub type Puzzle = one_of_nine(FloorIndex) | new_room(Design)

pub fn Puzzle.level(self) -> Level {
  match self {
    :one_of_nine(index) => levels[index]
    :new_room(design) => design.level()
  }
}

// Its tapes, its paint and its solved mark are saved under this. The nine have always had 0 to 8.
pub fn Puzzle.number(self) -> Int {
  claim if self is :one_of_nine(index) { result == index }

  match self {
    :one_of_nine(index) => index
    :new_room(design) => number_for(design)
  }
}

// No room's work is saved in another's place, even if it's a copy of one of the nine.
pub proof fn only_the_same_room_has_the_same_number(one: Puzzle, other: Puzzle) {
  spec is_same = match (one, other) {
    (:one_of_nine(first), :one_of_nine(second)) => first == second
    (:new_room(first), :new_room(second)) => first.is_same_room(second)
    else => false
  }

  claim (one.number() == other.number()) == is_same

  if (one, other) is (:new_room(first), :new_room(second)) {
    each_room_has_its_own_code(first, second)
  }
}
