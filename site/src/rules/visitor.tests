import vectors { vec2 }
import ./room { Room }
import ./samples { flipped, is_close, klein_bottle, oblong }

fn walk(edit visitor: Visitor, meters: Int) {
  for _ in 0..meters * 3 {
    visitor.step_to(visitor.pose.position + visitor.pose.facing / 3.0)
  }
}

test "one lap of a flipped tunnel mirrors her, and a second restores her" {
  var visitor = Visitor(Floor(klein_bottle()), vec2(0.1, 0.5), vec2(1.0, 0.0))
  walk(edit visitor, 4)
  expect visitor.pose.is_mirrored and is_close(visitor.pose.position, vec2(0.1, -0.5))
  walk(edit visitor, 4)
  expect not visitor.pose.is_mirrored and is_close(visitor.pose.position, vec2(0.1, 0.5))
  expect visitor.route == [1, 1]
}

test "a plain seam leaves her mirrored" {
  var visitor = Visitor(Floor(klein_bottle()), vec2(0.1, 0.5), vec2(1.0, 0.0))
  walk(edit visitor, 4)

  // She faces east and is mirrored, so her right is north.
  visitor.turn(90.0.to_radians())
  walk(edit visitor, 4)
  expect visitor.pose.is_mirrored and visitor.route == [1, 2]
}

test "a step onto the seam itself stops just short of it" {
  var visitor = Visitor(Floor(klein_bottle()), vec2(1.9, 0.0), vec2(1.0, 0.0))
  visitor.step_to(vec2(2.0, 0.0))
  expect 1.999 < visitor.pose.position.x.abs() < 2.0
}

test "a step behind a solid wall isn't a crossing" {
  room = Room.joined(oblong(has_open_ends: false), [flipped(0, 2)]) else panic("refused")
  var visitor = Visitor(Floor(room), vec2(2.9, 0.0), vec2(1.0, 0.0))
  visitor.step_to(vec2(3.1, 0.0))
  expect visitor.route.is_empty()
}
