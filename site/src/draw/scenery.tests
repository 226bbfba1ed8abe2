import ../world/levels { levels }

test "each doorway's name plate has the name that's on the plan, unless it's whitewashed" {
  level = levels[each(0..levels.size)]
  for index, wall in Scenery(level).walls {
    has_plate = level.floor.room.walls[index].is_open and not level.is_whitewashed
    expect wall.facade.edge == level.floor.edges[index]
    expect wall.name == if has_plate { some(level.wall_name(index).upper_ascii()) } else { none }
  }
}
