// Paints all that she sees. Each copy of the room is painted within its own strip of the canvas,
// the furthest first, and the nearer walls then cover all but what shows through their doorways.
import browser
import ../world/level { Prop }
import ../world/paint { Splash }
import ../world/sight { glimpses }
import ../world/visit { Figure }
import ./figure { paint_figure }
import ./ground { Ground, paint_bare_floor }
import ./hands { paint_hands }
import ./lens { Lens }
import ./props { paint_prop }
import ./scenery { Scenery }
import ./stage { Pen, Stage }
import ./walls {
  faces_eye, is_in_doorway, is_in_view, paint_face, paint_gate, paint_tunnel, tunnels_in_front,
}

// All that can change from one frame to the next.
pub data Snapshot { figure: Figure, splashes: List<Splash> = [], shows_hands: Bool = true }

pub fn paint_scene(pen: Pen, lens: Lens, scenery: Scenery, snapshot: Snapshot) {
  eye = snapshot.figure.pose
  theme = scenery.theme
  stage = Stage { pen, lens, theme, eye, span: lens.span() }
  paint_sky(stage)
  paint_bare_floor(stage)
  ground = Ground(stage, scenery, eye.position, snapshot.splashes)
  for glimpse in reverse glimpses(scenery.floor, eye, lens.span(), theme.reach) {
    (left, right) = (lens.x_of(glimpse.span.left).floor(), lens.x_of(glimpse.span.right).ceil())
    pen.save()
    pen.begin_path()
    pen.rect(left, 0, right - left, lens.height)
    pen.clip()
    beyond = Stage { ..stage, eye: glimpse.eye, span: glimpse.span }
    ground.paint(beyond, scenery)
    paint_room(beyond, scenery, snapshot.figure)
    pen.restore()
  }

  if snapshot.shows_hands { paint_hands(stage, snapshot.figure) }
}

fn paint_room(stage: Stage, scenery: Scenery, figure: Figure) {
  for wall in scenery.walls {
    if not faces_eye(wall, stage) or not is_in_view(wall, stage) { continue }
    paint_tunnel(wall, stage)
    if scenery.is_barred { paint_gate(wall, stage) }
  }

  // While she's in a far doorway, that wall's face hides part of her.
  is_behind_face =
    scenery.walls.any(wall => faces_eye(wall, stage) and is_in_doorway(wall, figure.pose.position))
  if is_behind_face { paint_figure(stage, figure) }
  for wall in scenery.walls {
    if faces_eye(wall, stage) and is_in_view(wall, stage) { paint_face(wall, stage) }
  }

  paint_standing(stage, scenery.props, if is_behind_face { none } else { figure })
  for index in tunnels_in_front(scenery.walls, stage.eye.position) {
    wall = scenery.walls[index]
    if is_in_view(wall, stage) { paint_tunnel(wall, stage) }
  }
}

fn paint_standing(stage: Stage, props: [Prop], figure: Figure?) {
  far_to_near = props.sorted_by(prop => -stage.distance_to(prop.position))
  her_distance = figure.map(her => stage.distance_to(her.pose.position)) else 0.0
  behind_her = far_to_near.count(prop => stage.distance_to(prop.position) > her_distance)
  for prop in far_to_near[..behind_her] { paint_prop(stage, prop) }
  if figure is some(her) { paint_figure(stage, her) }
  for prop in far_to_near[behind_her..] { paint_prop(stage, prop) }
}

fn paint_sky(stage: Stage) {
  Stage { pen, lens, theme, .. } = stage
  sky = pen.create_linear_gradient(0, 0, 0, lens.horizon())
  sky.add_color_stop(0, theme.sky.css())
  sky.add_color_stop(0.85, theme.haze.css())
  pen.fill_style = sky
  pen.fill_rect(0, 0, lens.width, lens.horizon())
}
