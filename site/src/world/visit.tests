import ../rules/samples { is_close }
import ./design { Switches, designs_on, some_design }
import ./levels { levels }

fn run(edit visit: Visit, seconds: F64, steering: Steering = Steering {}) {
  for _ in 0..(seconds * 50.0).to_int_clamped() { visit.advance(0.02, steering) }
}

test "walking down the first tunnel brings her back to where she began" {
  var visit = Visit(levels[0])

  // The room is 7.8 m long.
  run(edit visit, 7.8 / 2.3, Steering { forward: 1.0 })
  run(edit visit, 1.0)
  expect visit.visitor.route == [3]
  expect visit.pose().position.length() < 0.1
}

test "she walks to the place that she's sent to, and then stands quite still" {
  var visit = Visit(levels[0])
  visit.head_for(vec2(1.0, 2.0))
  run(edit visit, 3.0)
  expect (visit.pose().position - vec2(1.0, 2.0)).length() < 0.12
  resting = visit.figure()
  run(edit visit, 1.0)
  expect visit.figure() == resting
}

// A lap of the third room is 5 m, and crosses one flipped seam. She ends each lap facing north, so
// her right is east or west by turns.
test "every control goes by her own right and left, mirrored or not" {
  (laps, east) = each((0.0, 1.0), (1.0, -1.0), (2.0, 1.0))
  var lapped = Visit(levels[2])
  lapped.nudge(0.0, 5.0 * laps)
  start = lapped.pose().position
  right = each(1.0, -1.0)
  var stepped = copy lapped, turned = copy lapped, dragged = copy lapped, sent = copy lapped

  run(edit stepped, 0.2, Steering { right })
  run(edit stepped, 1.0)
  expect (stepped.pose().position - start - vec2(0.46 * right * east, 0.0)).length() < 0.01

  run(edit turned, 0.5, Steering { turn: right })
  run(edit turned, 1.0)
  dragged.nudge(right, 0.0)
  after_a_radian = vec2(1.0.sin() * right * east, 1.0.cos())
  expect is_close(turned.pose().facing, after_a_radian)
  expect is_close(dragged.pose().facing, after_a_radian)

  sent.head_for(vec2(right, 1.0))
  run(edit sent, 3.0)
  expect (sent.pose().position - start - vec2(right * east, 1.0)).length() < 0.12
}

test "steering or dragging calls off an errand" {
  var visit = Visit(levels[0])
  visit.head_for(vec2(0.0, 3.0))
  if each(true, false) {
    visit.nudge(0.1, 0.0)
  } else {
    visit.advance(0.02, Steering { turn: 1.0 })
  }

  run(edit visit, 2.0)
  expect visit.pose().position == vec2(0.0, 0.0)
}

test "a wave lifts her hand and lowers it again" {
  var visit = Visit(levels[0])
  visit.wave()
  run(edit visit, 0.5)
  visit.wave()
  expect visit.figure().lift == 1.0
  run(edit visit, 1.5)
  expect visit.figure().lift == 0.0
}

test "however she's moved, she stays in the room and out of the stone" (moves: [(i8, i8); 12]) {
  expect_to_stay_clear(levels[each(0..levels.size)], moves)
}

test "in a new room too, she stays in the room and out of the stone" (
  pick: u16,
  switches: Switches,
  moves: [(i8, i8); 12],
) {
  expect_to_stay_clear(some_design(each(0..9), pick, switches).level(), moves)
}

fn expect_to_stay_clear(level: Level, moves: [(i8, i8)]) {
  var visit = Visit(level)
  for (turn, forward) in moves {
    visit.nudge(F64(turn) / 40.0, F64(forward) / 25.0)
    position = visit.pose().position
    expect level.floor.edges.all(edge => edge.depth_of(position) > 0.0)
    expect visit.obstacles.all(obstacle => obstacle.distance_to(position) > 0.24)
  }

  if level.is_barred { expect visit.visitor.route.is_empty() }
}

// Props push her only once she's on their side of a seam.
test "no prop stands so near a doorway that she could come out on top of it" {
  floor = each(0..levels.size)
  expect_clear_doorways(levels[floor])

  // Between them, the rooms with one seam have a doorway in every wall.
  for made in designs_on(floor, Switches {}) {
    if made.room.seams.size == 1 { expect_clear_doorways(made.level()) }
  }
}

fn expect_clear_doorways(level: Level) {
  for facade in level.facades() {
    half = (facade.door_width else continue) / 2.0 - body_radius
    seam = Obstacle { start: facade.edge.at(-half, 0.0), end: facade.edge.at(half, 0.0) }
    for prop in level.props {
      expect seam.distance_to(prop.position) > prop.kind.radius + body_radius + longest_step
    }
  }
}

test "paint lands ahead of her, or on the far side of a flipped seam, and she stays put" {
  var visit = Visit(levels[2])
  visit.throw_paint()
  visit.nudge(0.0, 2.7)
  visit.throw_paint()
  expect is_close(visit.paint.splashes[0].position, vec2(-0.4, 1.0))
  expect (visit.paint.splashes[1].position - vec2(0.4, -1.3)).length() < 0.001
  expect is_close(visit.pose().position, vec2(-0.4, 1.5)) and not visit.pose().is_mirrored
}

// The seam is 2.5 m north of the center, and a throw is 2.2 m. So these would land 10 cm short of
// it, and 10 cm beyond it.
test "paint on a threshold runs into the room, on the side of the seam where it fell" {
  (walk, landing) = each((1.4, vec2(-0.4, 2.03)), (1.6, vec2(0.4, -2.03)))
  var visit = Visit(levels[2])
  visit.nudge(0.0, walk)
  visit.throw_paint()
  expect (visit.paint.splashes[0].position - landing).length() < 0.001
}

test "wherever she throws it, a splash lies wholly on the floor" (moves: [(i8, i8); 5]) {
  level = levels[each(0..levels.size)]
  var visit = Visit(level)
  for (turn, forward) in moves {
    visit.nudge(F64(turn) / 40.0, F64(forward) / 25.0)
    visit.throw_paint()
  }

  run(edit visit, 0.3)
  expect visit.paint.splashes.map(splash => splash.spread) == [1.0; 5]
  for splash in visit.paint.splashes {
    for point in splash.outline() {
      expect level.floor.edges.all(edge => edge.depth_of(point) > 0.1)
    }

    expect visit.obstacles.all(obstacle => obstacle.distance_to(splash.position) > 0.0)
  }
}

test "paint passes the bars that stop her" {
  var visit = Visit(levels[5])
  visit.nudge(0.5, 5.0)
  visit.throw_paint()
  edges = levels[5].floor.edges
  expect edges[2].depth_of(visit.pose().position) < 0.26
  expect 1.9 < edges[3].depth_of(visit.paint.splashes[0].position) < 2.0
}

test "a sixth throw takes the place of the first" {
  var visit = Visit(levels[0])
  for _ in 0..6 { visit.throw_paint() }
  expect visit.paint.splashes.map(splash => splash.pigment)
    == [:cyan, :lime, :violet, :orange, :pink]
}

test "restored paint is as it was once it had spread, down to which color comes next" {
  var visit = Visit(levels[0])
  for _ in 0..each(0..12) {
    visit.nudge(1.0, 0.5)
    visit.throw_paint()
  }

  restored = Paint.restored(visit.paint.splashes)
  run(edit visit, 0.3)
  expect restored == visit.paint
}
