// Paints a wall's face, and the tunnel through it.
import browser
import ../rules/floor { Edge, Point }
import ../world/masonry { thickness }
import ./figure { iron }
import ./lettering { Board, paint_board }
import ./scenery { WallShape, band }
import ./stage { Stage }

// Beyond this many meters, a tunnel's shading fades out, and it's painted as one shape.
const detail_depth = 4.0

pub fn is_in_view(wall: WallShape, stage: Stage) -> Bool {
  edge = wall.facade.edge
  [(wall.facade.start, wall.facade.end), (edge.start(), edge.end())].any(
    ((from, to)) => stage.span.trim(stage.eye.sees(from), stage.eye.sees(to)) is not none
  )
}

// This is false for the wall that the eye looks in by, and for one whose doorway she stands in.
pub fn faces_eye(wall: WallShape, stage: Stage) -> Bool {
  not is_in_doorway(wall, stage.eye.position)
}

pub fn is_in_doorway(wall: WallShape, point: Point) -> Bool {
  wall.facade.edge.depth_of(point) <= thickness
}

// Which walls' tunnels lie between the eye and the room, in the order to paint them. There can be
// two on one line of sight, where two walls are in line.
pub fn tunnels_in_front(walls: [WallShape], eye: Point) -> List<Int> {
  List
    .filled_by(walls.size, index => index)
    .filter(index => is_in_doorway(walls[index], eye))
    .sorted_by(index => -(walls[index].facade.edge.middle - eye).length())
}

pub fn paint_tunnel(wall: WallShape, stage: Stage) {
  depth = stage.depth_of(wall.facade.edge.middle)
  plain = wall.plain_tunnel
  plainness = (depth - detail_depth).clamp(0.0, 1.0)
  if plainness == 1.0 { return stage.fill(plain.outline, plain.color, depth) }
  for panel in wall.tunnel {
    stage.fill(panel.outline, panel.color.mix(plain.color, plainness), depth)
  }
}

pub fn paint_face(wall: WallShape, stage: Stage) {
  depth = stage.depth_of(wall.facade.edge.middle)
  for panel in wall.face { stage.fill(panel.outline, panel.color, depth) }
  if wall.name is some(name) {
    paint_board(stage, name_plate(wall.facade.edge), [name], 0.27)
  }
}

fn name_plate(edge: Edge) -> Board {
  Board { position: edge.at(0.0, thickness), height: 2.92, facing: edge.inward() }
}

// A gate stands on the seam itself. Its bars are low, so that she can see over them.
pub fn paint_gate(wall: WallShape, stage: Stage) {
  width = wall.facade.door_width else return
  edge = wall.facade.edge
  stage.pen.begin_path()
  for bar in 1..12 {
    offset = width * (F64(bar) / 12.0 - 0.5)
    top = 1.2 - 0.14 * offset * offset
    stage.trace(band(edge.at(offset - 0.012, 0.0), edge.at(offset + 0.012, 0.0), 0.0, top))
  }

  for height in [0.14, 0.9] {
    stage.trace(band(edge.at(-width / 2.0, 0.0), edge.at(width / 2.0, 0.0), height, height + 0.035))
  }

  stage.fill_path(iron, stage.depth_of(edge.middle))
}
