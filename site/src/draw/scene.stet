// Paints all that she sees. Each copy of the room is painted within its own strip of the canvas,
// the furthest first, and the nearer walls then cover all but what shows through their doorways.
import browser
import vectors { vec3 }
import ../rules/pose { Pose }
import ../rules/floor { Point }
import ../world/level { Level, Prop }
import ../world/paint { Splash }
import ../world/sight { Span, glimpses }
import ../world/visit { Figure }
import ./color { Color }
import ./figure { paint_figure }
import ./hands { paint_hands }
import ./lens { Lens }
import ./polygon { Polygon, above, puddle }
import ./props { paint_prop }
import ./scenery { Scenery }
import ./sprite { firelight }
import ./stage { Pen, Stage }
import ./walls { faces_eye, is_in_doorway, is_in_view, paint_face, paint_gate, paint_tunnel }

// The floor's depth depends only on the row of the canvas, so one gradient gives a color the right
// haze in every copy of the room.
data FloorInks { dark_tile: CanvasGradient, threshold: CanvasGradient, shadow: CanvasGradient }

// All that can change from one frame to the next.
pub data Snapshot { figure: Figure, splashes: List<Splash> = [] }

pub fn paint_scene(pen: Pen, lens: Lens, scenery: Scenery, snapshot: Snapshot) {
  eye = snapshot.figure.pose
  theme = scenery.theme
  stage = Stage { pen, lens, theme, eye }
  paint_backdrop(stage)
  inks = FloorInks {
    dark_tile: floor_ink(stage, theme.dark_tile),
    threshold: floor_ink(stage, theme.dark_tile.mix(theme.shadow, 0.3)),
    shadow: floor_ink(stage, theme.shadow, opacity: 0.24),
  }

  for glimpse in reverse glimpses(scenery.floor, eye, lens.span(), theme.reach) {
    (left, right) = (lens.x_of(glimpse.span.left).floor(), lens.x_of(glimpse.span.right).ceil())
    pen.save()
    pen.begin_path()
    pen.rect(left, 0, right - left, lens.height)
    pen.clip()
    beyond = Stage { ..stage, eye: glimpse.eye }
    paint_floor(beyond, scenery, inks, snapshot)
    paint_room(beyond, glimpse.span, scenery, snapshot.figure)
    pen.restore()
  }

  paint_hands(stage, snapshot.figure)
}

fn paint_room(stage: Stage, span: Span, scenery: Scenery, figure: Figure) {
  for wall in scenery.walls {
    if not faces_eye(wall, stage) or not is_in_view(wall, stage, span) { continue }
    paint_tunnel(wall, stage)
    if scenery.is_barred { paint_gate(wall, stage) }
  }

  // While she's in a far doorway, that wall's face hides part of her.
  is_behind_face =
    scenery.walls.any(wall => faces_eye(wall, stage) and is_in_doorway(wall, figure.pose.position))
  if is_behind_face { paint_figure(stage, figure) }
  for wall in scenery.walls {
    if faces_eye(wall, stage) and is_in_view(wall, stage, span) { paint_face(wall, stage) }
  }

  paint_standing(stage, scenery.props, if is_behind_face { none } else { figure })
  for wall in scenery.walls {
    if not faces_eye(wall, stage) and is_in_view(wall, stage, span) { paint_tunnel(wall, stage) }
  }
}

fn paint_standing(stage: Stage, props: [Prop], figure: Figure?) {
  far_to_near = props.sorted_by(prop => -stage.distance_to(prop.position))
  her_distance = figure.map(her => stage.distance_to(her.pose.position)) else 0.0
  behind_her = far_to_near.count(prop => stage.distance_to(prop.position) > her_distance)
  for prop in far_to_near[..behind_her] { paint_prop(stage, prop) }
  if figure is some(her) { paint_figure(stage, her) }
  for prop in far_to_near[behind_her..] { paint_prop(stage, prop) }
}

fn paint_floor(stage: Stage, scenery: Scenery, inks: FloorInks, snapshot: Snapshot) {
  fill_all(stage, scenery.dark_tiles, inks.dark_tile)
  fill_all(stage, scenery.thresholds, inks.threshold)
  for splash in snapshot.splashes {
    blot = splash.outline().map(point => above(point, 0.0))
    stage.without_gloom().fill(blot, Color(splash.pigment.color), stage.depth_of(splash.position))
  }

  fill_all(stage, scenery.shadows, inks.shadow)
  if stage.theme.gloom > 0.0 {
    for prop in scenery.props {
      if prop.kind == :lamp { paint_lamplight(stage, prop.position) }
    }

    paint_lamplight(stage, snapshot.figure.pose.position)
  }

  feet = scenery.props.map(prop => prop.position) + [snapshot.figure.pose.position]
  fill_all(stage, feet.map(foot => puddle(foot, 0.27)), inks.shadow)
}

fn paint_lamplight(stage: Stage, position: Point) {
  strength = 0.16 * stage.theme.gloom.sqrt() * stage.theme.clarity(stage.depth_of(position))
  stage.pen.fill_style = firelight.css(opacity: strength)
  for radius in [0.55, 0.75, 0.95] {
    stage.pen.begin_path()
    stage.trace(puddle(position, radius))
    stage.pen.fill()
  }
}

fn paint_backdrop(stage: Stage) {
  Stage { pen, lens, theme, .. } = stage
  sky = pen.create_linear_gradient(0, 0, 0, lens.horizon())
  sky.add_color_stop(0, theme.sky.css())
  sky.add_color_stop(0.85, theme.haze.css())
  pen.fill_style = sky
  pen.fill_rect(0, 0, lens.width, lens.horizon())
  pen.fill_style = floor_ink(stage, theme.pale_tile)
  pen.fill_rect(0, lens.horizon(), lens.width, lens.height)
}

// The gradient runs from the horizon to the floor one meter away, so a depth's stop is 1 / depth.
fn floor_ink(stage: Stage, color: Color, opacity: F64 = 1.0) -> CanvasGradient {
  bottom = stage.lens.project(vec3(0.0, 1.0, 0.0)).y
  ink = stage.pen.create_linear_gradient(0, stage.lens.horizon(), 0, bottom)
  for depth in [30.0, 22.0, 17.0, 12.0, 9.0, 6.5, 4.5, 3.0] {
    ink.add_color_stop(1.0 / depth, stage.theme.seen(color, depth).css(opacity: opacity))
  }

  ink
}

fn fill_all(stage: Stage, polygons: [Polygon], ink: CanvasGradient) {
  stage.pen.begin_path()
  for polygon in polygons { stage.trace(polygon) }
  stage.pen.fill_style = ink
  stage.pen.fill()
}
