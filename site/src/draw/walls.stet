// Paints a wall's face, and the tunnel through it.
import ../rules/floor { Point }
import ../world/masonry { thickness }
import ../world/sight { Span }
import ./scenery { WallShape }
import ./stage { Stage }

pub fn is_in_view(wall: WallShape, stage: Stage, span: Span) -> Bool {
  edge = wall.facade.edge
  [(wall.facade.start, wall.facade.end), (edge.start(), edge.end())].any(
    ((from, to)) => span.trim(stage.eye.sees(from), stage.eye.sees(to)) is not none
  )
}

// This is false for the wall that the eye looks in by, and for one whose doorway she stands in.
pub fn faces_eye(wall: WallShape, stage: Stage) -> Bool {
  not is_in_doorway(wall, stage.eye.position)
}

pub fn is_in_doorway(wall: WallShape, point: Point) -> Bool {
  wall.facade.edge.depth_of(point) <= thickness
}

pub fn paint_tunnel(wall: WallShape, stage: Stage) {
  depth = stage.depth_of(wall.facade.edge.middle)
  for panel in wall.tunnel { stage.fill(panel.outline, panel.color, depth) }
}

pub fn paint_face(wall: WallShape, stage: Stage) {
  depth = stage.depth_of(wall.facade.edge.middle)
  for panel in wall.face { stage.fill(panel.outline, panel.color, depth) }
}
