import random
import ../rules/samples { flipped, plain }
import ./design { design }

fn counts_by_floor(designs: [Design]) -> List<Int> {
  List.filled_by(9, floor => designs.count(made => made.floor == floor))
}

// A regular hexagon has 45 ways to hold two seams and 15 to hold three. Two seams have 4 ways to be
// flipped, of which 2 are mixed, and three have 8, of which 6 are. The floor's own is taken away.
test "each difficulty has every room that it should" {
  expect counts_by_floor(Difficulty.easy.rooms()) == [0, 11, 4, 11, 0, 0, 11, 0, 0]
  expect counts_by_floor(Difficulty.middling.rooms()) == [59, 0, 0, 0, 299, 59, 0, 299, 0]
  expect counts_by_floor(Difficulty.hard.rooms()) == [36, 0, 0, 0, 179, 0, 0, 179, 4410]
}

test "of forty Easy surprises, the first 37 differ, and no repeat is the room that she's in" (
  seed: u8,
) {
  var dice = random.new(u64(seed)), played = Set<Int>(), current: Int? = none
  for asked in 0..40 {
    luck = Luck { floor: u32(dice.below(1000)), room: u32(dice.below(1000)) }
    number = number_for(draw(:easy, played, current, luck))
    expect played.has(number) == (asked >= 37) and current != number
    played.add(number)
    current = number
  }
}

test "the one room that's left is found, whatever her luck" {
  difficulty = each(Difficulty.all)
  rooms = difficulty.rooms()
  played = Set.of(rooms[1..].map(made => number_for(made)))
  expect draw(difficulty, played, none, Luck { floor: each(0, 7), room: 12_345 }) == rooms[0]
}

test "each floor is as likely as the next" {
  floors =
    List.filled_by(4, floor => draw(:hard, Set(), none, Luck { floor: u32(floor), room: 0 }).floor)
  expect floors == [0, 4, 7, 8]
}

test "a room that was built leads on to the nearest difficulty" {
  (floor, is_whitewashed, nearest) = each(
    (1, true, Difficulty.easy),
    (5, true, Difficulty.middling),
    (8, false, Difficulty.middling),
    (7, true, Difficulty.hard),
  )
  made = design(floor, [each(plain(0, 2), flipped(0, 2))], Switches { is_whitewashed })
  expect Difficulty.nearest_to(made) == nearest
}
