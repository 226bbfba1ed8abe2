import ./room { Room, Seam }
import ./samples { flipped, is_close, klein_bottle, oblong, plain, square_room }

// She's 10 cm past the east wall of a 4 m square, and 1 m north of its middle.
const leaving_east = Pose { position: vec2(2.1, 1.0), facing: vec2(1.0, 0.0) }

test "a floor is centered, and its walls run counterclockwise" {
  room = Room.joined(oblong(), [plain(0, 2), plain(1, 3)]) else panic("refused")
  corners = [vec2(-3.0, -2.0), vec2(3.0, -2.0), vec2(3.0, 2.0), vec2(-3.0, 2.0)]
  for index, edge in Floor(room).edges { expect is_close(edge.start(), corners[index]) }
}

test "a plain seam to the opposite wall only moves her" {
  pose = leaving_east.through(Floor(square_room([plain(0, 2), plain(1, 3)])), 1)
  expect is_close(pose.position, vec2(-1.9, 1.0)) and is_close(pose.facing, vec2(1.0, 0.0))
  expect not pose.is_mirrored
}

test "a flipped seam brings her in on the other side of the doorway, mirrored" {
  pose = leaving_east.through(Floor(klein_bottle()), 1)
  expect is_close(pose.position, vec2(-1.9, -1.0)) and is_close(pose.facing, vec2(1.0, 0.0))
  expect pose.is_mirrored
}

test "a seam to the next wall turns her" {
  pose = leaving_east.through(Floor(square_room([plain(1, 2), plain(3, 0)])), 1)
  expect is_close(pose.position, vec2(1.0, 1.9)) and is_close(pose.facing, vec2(0.0, -1.0))
  expect not pose.is_mirrored
}

test "nothing seems to move as she crosses, and crossing back undoes it" {
  (partner, one, other) = each((0, 2, 3), (2, 0, 3), (3, 0, 2))
  seam = Seam { first: 1, second: partner, is_flipped: each(false, true) }
  floor = Floor(square_room([seam, plain(one, other)]))
  before = leaving_east.turned(0.4)
  after = before.through(floor, 1)
  friend = Pose { ..before, position: vec2(3.0, -0.5) }
  expect is_close(after.sees(friend.through(floor, 1).position), before.sees(friend.position))
  back = after.through(floor, partner)
  expect is_close(back.position, before.position) and is_close(back.facing, before.facing)
}

test "the room looks mirrored just after an odd number of flips" (route: List<u8>) {
  floor = Floor(klein_bottle())
  var pose = leaving_east
  for wall in route { pose = pose.through(floor, wall % 4) }

  // North is counterclockwise from east, except in a mirror.
  center = pose.sees(vec2(0.0, 0.0))
  winding = (pose.sees(vec2(1.0, 0.0)) - center).cross(pose.sees(vec2(0.0, 1.0)) - center)
  expect (winding < 0.0) == (route.count(wall => wall % 2 == 1) % 2 == 1)
}

test "she turns toward her own right, mirrored or not" {
  pose = Pose { ..leaving_east, is_mirrored: each(false, true) }
  expect is_close(pose.turned(90.0.to_radians()).facing, pose.right())
}
