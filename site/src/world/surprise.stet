// Draws a new room at random.
import ./design { Design, Switches, designs_on, most_walls }
import ./levels { levels }
import ./room_code { number_for }

pub table Difficulty | title: Str | summary: Str {
  easy               | "Easy"     | "Four named walls, with you on the plan."
  middling           | "Middling" | "Five or six named walls, and the plan won't show you."
  hard               | "Hard"     | "Six or eight whitewashed walls, with flipped seams and plain ones."
}

table has_floor_with(difficulty: Difficulty, walls: Int) -> Bool {
  :easy     | 4      => true
  :middling | 5 or 6 => true
  :hard     | 6 or 8 => true
  _         | _      => false
}

fn Difficulty.switches(self) -> Switches {
  Switches { is_whitewashed: self == :hard, is_tracked: self == :easy }
}

// The difficulty that a surprise was drawn at, or the closest to a room that was built.
pub fn Difficulty.nearest_to(design: Design) -> Difficulty {
  claim every drawn_at: Difficulty {
    if is_surprise(design, drawn_at) { result == drawn_at }
  }

  walls = design.room.walls.size
  if has_floor_with(:easy, walls) { return :easy }
  if has_floor_with(:hard, walls) and design.switches.is_whitewashed { :hard } else { :middling }
}

// What's promised of a surprise.
spec fn is_surprise(design: Design, difficulty: Difficulty) -> Bool {
  (walls, seams) = (design.room.walls.size, design.room.seams)
  Switches { is_whitewashed, is_barred, is_tracked } = design.switches
  has_both_kinds = seams.any(seam => seam.is_flipped) and seams.any(seam => not seam.is_flipped)
  is_as_hard = match difficulty {
    :easy => walls == 4 and not is_whitewashed and is_tracked
    :middling => (walls == 5 or walls == 6) and not is_whitewashed and not is_tracked
    :hard => (walls == 6 or walls == 8) and is_whitewashed and not is_tracked and has_both_kinds
  }

  is_joined_afresh = any wall in 0..most_walls {
    design.room.exit(wall) != levels[design.floor].floor.room.exit(wall)
  }

  is_as_hard and seams.size >= 2 and not is_barred and is_joined_afresh
}

fn Difficulty.allows(self, design: Design) -> Bool {
  claim result == is_surprise(design, self)

  (room, original) = (design.room, levels[design.floor].floor.room)
  if not has_floor_with(self, room.walls.size) or design.switches != @switches() { return false }
  if room.seams.size < 2 { return false }
  if self == :hard and room.seams.all(seam => seam.is_flipped == room.seams[0].is_flipped) {
    return false
  }

  any wall in 0..most_walls { room.exit(wall) != original.exit(wall) }
}

// Every room that can be drawn at this difficulty.
fn Difficulty.rooms(self) -> List<Design> {
  claim every design in result { is_surprise(design, self) }

  List
    .filled_by(levels.size, floor => floor)
    .filter(floor => has_floor_with(self, levels[floor].floor.edges.size))
    .flat_map(floor => designs_on(floor, @switches()))
    .filter(design => @allows(design))
}

// Two random numbers, each far larger than any count of rooms.
pub data Luck { floor: u32, room: u32 }

// `played` has the numbers of the rooms in her list, and `current` is that of the one she's in.
pub fn draw(difficulty: Difficulty, played: Set<Int>, current: Int?, luck: Luck) -> Design {
  claim is_surprise(result, difficulty)

  // It's in her list only if every room of that difficulty is.
  claim if played.has(number_for(result)) {
    every design in difficulty.rooms() { played.has(number_for(design)) }
  }

  rooms = difficulty.rooms()
  fresh = rooms.filter(design => not played.has(number_for(design)))
  if not fresh.is_empty() { return one_of(fresh, luck) }
  one_of(rooms.filter(design => current != number_for(design)), luck)
}

// It picks the floor first, or nine Hard rooms in ten would be octagons.
fn one_of(designs: [Design], luck: Luck) -> Design {
  claim any design in designs { identical(design, result) }

  floors = List
    .filled_by(levels.size, floor => floor)
    .filter(floor => { designs.any(design => design.floor == floor) })

  floor = floors[Int(luck.floor) % floors.size]
  on_floor = designs.filter(design => design.floor == floor)
  on_floor[Int(luck.room) % on_floor.size]
}
