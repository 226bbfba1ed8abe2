import vectors { vec2 }
import ../draw/scenery { Scenery }
import ../rules/samples { flipped, plain }
import ./visit { Visit }

pub fn design(floor: FloorIndex, seams: [Seam], switches: Switches = Switches {}) -> Design {
  Design.joined(floor, seams, switches) else panic("those seams don't make a room")
}

// One of a floor's rooms, which `pick` chooses.
pub fn some_design(floor: FloorIndex, pick: u16, switches: Switches = Switches {}) -> Design {
  designs = designs_on(floor, switches)
  designs[Int(pick) % designs.size]
}

// A square has 6 pairs and 3 ways to have two of them, and each seam may be flipped: 12 + 12.
test "each floor allows as many rooms as there are ways to pair its equal walls" {
  expect List.filled_by(9, floor => designs_on(floor, Switches {}).size)
    == [74, 24, 8, 24, 330, 80, 24, 330, 5936]
}

test "a design is refused if its seams break a rule" {
  seams: List<Seam> =
    each([plain(0, 1)], [plain(0, 0)], [plain(0, 4)], [plain(0, 2), flipped(2, 0)])
  expect Design.joined(2, seams, Switches {}) is none
}

test "a wall that's solid in the original may be taped, and one that's bare is stone" {
  level = design(2, [plain(1, 3)]).level()
  expect level.facades().map(facade => facade.door_width is not none) == [false, true, false, true]
  expect Scenery(level).walls.map(wall => wall.name) == [none, "GOLD", none, "PLUM"]
}

test "a new room has its floor's furniture, light and start, and only its own switches" (
  switches: Switches,
) {
  floor = each(0..9)
  (level, original) = (designs_on(floor, switches)[0].level(), levels[floor])
  expect (level.props, level.light, level.start) == (original.props, original.light, original.start)
  expect level.floor.edges == original.floor.edges
  expect (level.is_whitewashed, level.is_barred, level.is_tracked)
    == (switches.is_whitewashed, switches.is_barred, switches.is_tracked)
}

test "an octagon's last two walls are Teal and Sand, even while they're bare" {
  level = design(8, [plain(0, 1)]).level()
  expect List.filled_by(8, wall => level.wall_name(wall))
    == ["Rose", "Gold", "Fern", "Plum", "Rust", "Blue", "Teal", "Sand"]
}

test "no title or hint depends on the joins" {
  levels_made = designs_on(each(0..8), Switches {}).map(made => made.level())
  expect Set.of(levels_made.map(level => (level.title, level.hint))).size == 1
}

test "a lap of the second floor, with Rose flipped to Fern, mirrors her" {
  var visit = Visit(design(1, [flipped(0, 2)]).level())
  visit.nudge(0.0, 4.8)
  expect (visit.pose().position - vec2(0.2, -0.5)).length() < 0.001 and visit.pose().is_mirrored
}
