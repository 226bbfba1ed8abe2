import ../rules/samples { is_close }

test "every room closes up, and has no corner that juts inward" {
  edges = levels[each(0..levels.size)].floor.edges
  for index, edge in edges {
    next = edges[(index + 1) % edges.size]
    expect is_close(edge.end(), next.start())
    expect edge.along.cross(next.along) > -0.000_001
  }
}

test "she starts in the clear, and every prop is inside the room" {
  level = levels[each(0..levels.size)]
  expect level.floor.wall_in_front_of(level.start) is none
  expect level.obstacles_to_walking().all(obstacle => obstacle.distance_to(level.start) > 0.4)
  expect level.props.all(prop => level.floor.edges.all(edge => edge.depth_of(prop.position) > 0.3))
}

test "no two walls of a room have the same name" {
  level = levels[each(0..levels.size)]
  names = List.filled_by(level.floor.edges.size, wall => level.wall_name(wall))
  expect Set.of(names).size == names.size
}

test "two walls that are in line each have their own doorway" {
  expect levels[4].floor.wall_in_front_of(vec2(-1.9, -2.0)) == 0
  expect levels[4].floor.wall_in_front_of(vec2(1.9, -2.0)) == 1
}
