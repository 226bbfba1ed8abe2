import vectors { vec2 }
import ../draw/lens { Lens }
import ../rules/floor { heading }
import ../rules/samples { is_close, klein_bottle }
import ../rules/visitor { Visitor }
import ./design { Switches, designs_on, some_design }
import ./level { Level }
import ./levels { levels }
import ./visit { Visit }

const narrow = Span { left: -0.01, right: 0.01 }
const wide = Span { left: -1.15, right: 1.15 }

test "down a flipped tunnel, every second copy is mirrored and stands on the other side" {
  eye = Pose { position: vec2(0.0, 0.5), facing: vec2(1.0, 0.0) }
  seen = glimpses(Floor(klein_bottle()), eye, narrow, 11.0)
  expect seen.map(glimpse => glimpse.eye.is_mirrored) == [false, true, false, true]
  places = [vec2(0.0, 0.0), vec2(1.0, 4.0), vec2(0.0, 8.0), vec2(1.0, 12.0)]
  for index, glimpse in seen {
    expect is_close(glimpse.eye.sees(eye.position), places[index])
  }
}

test "at the start, she sees herself down each of three tunnels" {
  eye = Pose { position: levels[0].start, facing: vec2(0.0, 1.0) }
  with_her = glimpses(levels[0].floor, eye, wide, 30.0).filter(glimpse => {
    her = glimpse.eye.sees(eye.position)
    glimpse.route.size == 1 and glimpse.span.left < her.x / her.y < glimpse.span.right
  })

  expect with_her.map(glimpse => glimpse.route[0]) == [2, 3, 4]
}

test "whatever she sees, she can reach by walking straight at it" (degrees: u16) {
  level = levels[each(0..levels.size)]
  eye = Pose { position: level.start, facing: heading(F64(degrees).to_radians()) }
  for glimpse in glimpses(level.floor, eye, wide, 12.0) {
    var walker = Visitor(level.floor, eye.position, eye.facing)
    walker.turn(((glimpse.span.left + glimpse.span.right) / 2.0).atan())
    while walker.route.size < glimpse.route.size {
      walker.step_to(walker.pose.position + walker.pose.facing * 0.2)
    }

    expect walker.route == glimpse.route
    expect walker.pose.is_mirrored == glimpse.eye.is_mirrored
  }
}

test "no room has so many copies in view that some are left out" {
  level = levels[each(0..levels.size)]
  eye = Pose { position: level.start, facing: heading(F64(each(0..12)) / 2.0) }
  expect glimpses(level.floor, eye, wide, 30.0).size < most_glimpses
}

test "no copies are left out when she looks along the fifth room's wall on a 32:9 screen" {
  eye = Pose { position: vec2(-2.8, -1.7), facing: heading(-0.036) }
  view = Lens { width: 4780.0, height: 1280.0 }.span()
  expect glimpses(levels[4].floor, eye, view, 30.0).size < most_glimpses
}

// Where a few turns and walks leave her. She may be mirrored, or standing in a doorway.
fn after_wandering(level: Level, moves: [(i8, i8)]) -> Pose {
  var visit = Visit(level)
  for (turn, forward) in moves { visit.nudge(F64(turn) / 40.0, F64(forward) / 25.0) }
  visit.pose()
}

// The doorways that she'd pass through by walking 10 m along a slope, or until she met the stone.
fn doorways_along(floor: Floor, eye: Pose, slope: F64) -> List<Int> {
  direction = (eye.facing + eye.right() * slope).normalize_or_zero()
  var walker = Visitor(floor, eye.position, direction), passed = List<Int>()
  for _ in 0..50 {
    Pose { position, facing, .. } = copy walker.pose
    walker.step_to(position + facing * 0.2)
    wall = walker.route.get(passed.size) else continue
    edge = floor.edges[wall]
    crossing = position - facing * (edge.depth_of(position) / facing.dot(edge.inward()))
    width = facades_of(floor)[wall].door_width else panic("she left by a solid wall")
    if (crossing - edge.middle).length() > width / 2.0 { break }
    passed.push(wall)
  }

  passed
}

test "wherever she stands, she sees each copy that she could walk straight to" (
  moves: [(i8, i8); 4],
) {
  level = levels[each(0..levels.size)]
  eye = after_wandering(level, moves)
  seen = glimpses(level.floor, eye, wide, 30.0)
  expect seen.size < most_glimpses
  for slope in [-1.1, -0.7, -0.3, 0.01, 0.3, 0.7, 1.1] {
    // A line that grazes a jamb could go either way, and a sliver of a copy isn't painted.
    route = doorways_along(level.floor, eye, slope - 0.003)
    if route != doorways_along(level.floor, eye, slope + 0.003) { continue }
    in_line = seen.filter(glimpse => glimpse.span.left < slope < glimpse.span.right)
    for count in 0..=route.size { expect in_line.get(count)?.route == route[..count] }
  }
}

test "in a window of any shape, there's room for every copy that's in view" (
  width: u16,
  height: u16,
  moves: [(i8, i8); 4],
) {
  level = levels[each(0..levels.size)]
  view = Lens { width: F64(width) + 1.0, height: F64(height) + 1.0 }.span()
  expect glimpses(level.floor, after_wandering(level, moves), view, 30.0).size < most_glimpses
}

// The window is as wide as a view can be. The octagon has too many rooms to try them all.
test "in a new room, there's room for every copy that's in view" (moves: [(i8, i8); 4], pick: u8) {
  view = Lens { width: 8000.0, height: 500.0 }.span()
  designs = designs_on(each(0..9), Switches {})
  for index in Int(pick) % designs.size..designs.size by 1 + designs.size / 20 {
    level = designs[index].level()
    expect glimpses(level.floor, after_wandering(level, moves), view, 30.0).size < most_glimpses
  }
}
