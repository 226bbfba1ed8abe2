import vectors { vec2 }

test "the name plate on a north wall is read from the south" {
  north_wall = Edge { middle: vec2(0.0, 2.0), along: vec2(-1.0, 0.0), length: 4.0 }
  expect name_plate(north_wall).facing == vec2(0.0, -1.0)
}
