import random
import vectors { vec2 }
import ../rules/floor { Floor }
import ../rules/pose { Pose }
import ../rules/samples { flipped, is_close, plain, square_room }
import ../world/design { Switches, designs_on }
import ../world/levels { levels }

test "a stitch joins the same two places that walking through the seam does" {
  floor = levels[each(0..levels.size)].floor
  sheet = Sheet(floor)
  for seam in floor.room.seams {
    for (one, other) in sheet.stitches(seam) {
      leaving = Pose { position: sheet.points[one], facing: vec2(1.0, 0.0) }
      expect is_close(leaving.through(floor, seam.first).position, sheet.points[other])
    }
  }
}

test "the facets all face up, and together cover the floor" {
  sheet = Sheet(levels[2].floor)
  areas = sheet.facets.map(facet => {
    [a, b, c] = facet.corners
    (sheet.points[b] - sheet.points[a]).cross(sheet.points[c] - sheet.points[a]) / 2.0
  })

  expect areas.all(area => area > 0.0) and areas.sum().is_near(4.2 * 5.0, 0.000_001)
}

fn widest_gap(edit folding: Folding, stitches: [(Int, Int)], progress: Int) -> F64 {
  spots = folding.shape_at(F64(progress))
  stitches.map(((one, other)) => (spots[one] - spots[other]).length()).max() else 0.0
}

test "the paper starts flat, and each seam shuts in its turn and stays shut" {
  set_time_limit(120s)
  level = levels[each(0..levels.size)]
  seams = level.floor.room.seams
  sheet = Sheet(level.floor)
  var folding = Folding(sheet, seams, if each(true, false) { level.form } else { none })
  expect folding.shape_at(0.0).all(spot => spot.z.abs() < 0.1)
  for progress in 0..=seams.size {
    for index, seam in seams {
      expect (widest_gap(edit folding, sheet.stitches(seam), progress) < 0.1) == (index < progress)
    }
  }
}

test "every answer that a square room allows folds shut" {
  (a, b, c) = each((1, 2, 3), (2, 1, 3), (3, 1, 2))
  seams = [each(plain(0, a), flipped(0, a)), each(plain(b, c), flipped(b, c))]
  sheet = Sheet(Floor(square_room(seams)))
  var folding = Folding(sheet, seams, none)
  for seam in seams {
    expect widest_gap(edit folding, sheet.stitches(seam), 2) < 0.1
  }
}

test "in each room, an answer that's drawn at random folds shut" {
  set_time_limit(120s)
  index = each(0..levels.size)
  walls = levels[index].floor.room.walls
  var dice = random.new(u64(index))
  var open = List.filled_by(walls.size, wall => wall).filter(wall => walls[wall].is_open)
  dice.shuffle(edit open)
  open.sort_by(wall => walls[wall].length)
  seams = List.filled_by(open.size / 2, pair => Seam {
    first: open[2 * pair],
    second: open[2 * pair + 1],
    is_flipped: dice.below(2) == 1,
  })

  sheet = Sheet(levels[index].floor)
  var folding = Folding(sheet, seams, none)
  for seam in seams {
    expect widest_gap(edit folding, sheet.stitches(seam), seams.size) < 0.1
  }
}

test "on each floor, a new room's model folds shut, with solid walls or without" {
  set_time_limit(120s)
  designs = designs_on(each(0..9), Switches {})
  level = designs[each(designs.size / 3, designs.size - 1)].level()
  (sheet, seams) = (Sheet(level.floor), level.floor.room.seams)
  var folding = Folding(sheet, seams, level.form)
  for seam in seams {
    expect widest_gap(edit folding, sheet.stitches(seam), seams.size) < 0.1
  }
}
