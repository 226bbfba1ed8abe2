// Paints the floor, and what lies on it.
import browser
import vectors { vec3 }
import ../rules/floor { Point }
import ../world/paint { Splash }
import ./color { Color }
import ./polygon { Polygon, above, puddle }
import ./scenery { Scenery }
import ./sprite { firelight }
import ./stage { Stage }

// The tiles' pattern has faded away by this many meters.
const tile_reach = 14.0
const foot_radius = 0.27

data Blot { position: Point, outline: Polygon, color: Color }

// What every copy of the floor shares in one frame. The floor's depth depends only on the row of
// the canvas, so one gradient gives a color the right haze in all of them.
pub type Ground {
  tile_ink: CanvasGradient,
  threshold_ink: CanvasGradient,
  shadow_ink: CanvasGradient,
  blots: List<Blot>,
  feet: List<Polygon>,
  lamps: List<Point>,
}

// `her` is where she stands.
pub fn Ground.new(stage: Stage, scenery: Scenery, her: Point, splashes: [Splash]) -> Ground {
  theme = stage.theme
  lamp_posts = scenery.props.filter(prop => prop.kind == :lamp).map(prop => prop.position)
  Ground {
    tile_ink: floor_ink(stage, theme.dark_tile, depth => (tile_reach - depth) / 6.0),
    threshold_ink: floor_ink(stage, theme.dark_tile.mix(theme.shadow, 0.3), _ => 1.0),
    shadow_ink: floor_ink(stage, theme.shadow, _ => 0.24),
    blots: splashes.map(blot_of),
    feet: (scenery.props.map(prop => prop.position) + [her]).map(foot => puddle(foot, foot_radius)),
    lamps: if theme.gloom > 0.0 { lamp_posts + [her] } else { [] },
  }
}

fn blot_of(splash: Splash) -> Blot {
  outline = splash.outline().map(point => above(point, 0.0))
  Blot { position: splash.position, outline, color: Color(splash.pigment.color) }
}

// The pale tiles of every copy are painted at once, as one sheet out to the horizon.
pub fn paint_bare_floor(stage: Stage) {
  stage.pen.fill_style = floor_ink(stage, stage.theme.pale_tile, _ => 1.0)
  stage.pen.fill_rect(0, stage.lens.horizon(), stage.lens.width, stage.lens.height)
}

pub fn Ground.paint(self, stage: Stage, scenery: Scenery) {
  fill_all(stage, scenery.dark_tiles, @tile_ink, tile => is_in_sight(stage, tile))
  fill_all(stage, scenery.thresholds, @threshold_ink, _ => true)
  for blot in @blots {
    if not stage.may_show(blot.position, 0.35) { continue }
    stage.without_gloom().fill(blot.outline, blot.color, stage.depth_of(blot.position))
  }

  fill_all(stage, scenery.shadows, @shadow_ink, _ => true)
  for lamp in @lamps { paint_lamplight(stage, lamp) }
  fill_all(stage, @feet, @shadow_ink, foot => is_in_sight(stage, foot))
}

// This is for shapes no larger than a tile.
fn is_in_sight(stage: Stage, polygon: Polygon) -> Bool {
  corner = polygon[0].xy()
  stage.depth_of(corner) < tile_reach and stage.may_show(corner, 0.8)
}

fn paint_lamplight(stage: Stage, position: Point) {
  strength = 0.16 * stage.theme.gloom.sqrt() * stage.theme.clarity(stage.depth_of(position))
  if strength < 0.015 or not stage.may_show(position, 1.0) { return }
  stage.pen.fill_style = firelight.css(opacity: strength)
  for radius in [0.55, 0.75, 0.95] {
    stage.pen.begin_path()
    stage.trace(puddle(position, radius))
    stage.pen.fill()
  }
}

// The gradient runs from the horizon to the floor one meter away, so a depth's stop is 1 / depth.
fn floor_ink(stage: Stage, color: Color, opacity_at: fn(F64) -> F64) -> CanvasGradient {
  bottom = stage.lens.project(vec3(0.0, 1.0, 0.0)).y
  ink = stage.pen.create_linear_gradient(0, stage.lens.horizon(), 0, bottom)
  for depth in [30.0, 20.0, tile_reach, 10.0, 7.0, 4.5, 3.0] {
    ink.add_color_stop(1.0 / depth, stage.theme.seen(color, depth).css(opacity: opacity_at(depth)))
  }

  ink
}

fn fill_all(stage: Stage, polygons: [Polygon], ink: CanvasGradient, shows: fn(Polygon) -> Bool) {
  stage.pen.begin_path()
  for polygon in polygons {
    if shows(polygon) { stage.trace(polygon) }
  }

  stage.pen.fill_style = ink
  stage.pen.fill()
}
