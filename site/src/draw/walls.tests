import vectors { vec2 }
import ../rules/floor { heading }
import ../rules/pose { Pose }
import ../world/levels { levels }
import ../world/sight { Span, glimpses }
import ./scenery { Scenery }

test "the name plate on a north wall is read from the south" {
  north_wall = Edge { middle: vec2(0.0, 2.0), along: vec2(-1.0, 0.0), length: 4.0 }
  expect name_plate(north_wall).facing == vec2(0.0, -1.0)
}

// How far ahead a line of sight first meets one of a doorway's jambs.
fn depth_of_jamb(wall: WallShape, eye: Pose, slope: F64) -> F64? {
  (edge, half) = (wall.facade.edge, (try wall.facade.door_width) / 2.0)
  sliver = Span { left: slope, right: slope + 0.000_001 }
  [-half, half]
    .filter_map(offset => {
      (met, _) =
        try sliver.trim(eye.sees(edge.at(offset, 0.0)), eye.sees(edge.at(offset, thickness)))
      some(met.y)
    })
    .min()
}

test "where one tunnel is in front of another, it's painted later" (
  doorway: u8,
  offset: i8,
  turn: u8,
) {
  scenery = Scenery(levels[each(0..levels.size)])
  edge = scenery.floor.edges[doorway % scenery.walls.size]
  her = Pose { position: edge.at(F64(offset) / 200.0, 0.1), facing: heading(F64(turn)) }
  for glimpse in glimpses(scenery.floor, her, Span { left: -1.15, right: 1.15 }, 12.0) {
    tunnels = tunnels_in_front(scenery.walls, glimpse.eye.position)
    for step in 1..40 {
      slope = glimpse.span.left + (glimpse.span.right - glimpse.span.left) * F64(step) / 40.0
      depths = tunnels.filter_map(wall => depth_of_jamb(scenery.walls[wall], glimpse.eye, slope))
      expect depths.last() == depths.min()
    }
  }
}
