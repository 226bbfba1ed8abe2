// Paints shapes that are given in the room's own coordinates, as one eye sees them.
import browser
import ../rules/floor { Point }
import ../rules/pose { Pose }
import ../world/sight { Span }
import ./color { Color }
import ./lens { Lens }
import ./polygon { Spot, above, cut }
import ./theme { Theme }

// Whatever is nearer than this to the eye is cut away.
pub const nearest_depth = 0.04

pub type Pen = CanvasRenderingContext2D

// `span` is the part of the view that this copy of the room takes up.
pub data Stage { pen: Pen, lens: Lens, theme: Theme, eye: Pose, span: Span }

// Whether anything within `radius` of a point could show.
pub fn Stage.may_show(self, point: Point, radius: F64) -> Bool {
  Point { x, y } = @eye.sees(point)
  @span.left * y - 2.0 * radius < x < @span.right * y + 2.0 * radius
}

pub fn Stage.sees(self, spot: Spot) -> Spot { above(@eye.sees(spot.xy()), spot.z) }

pub fn Stage.depth_of(self, point: Point) -> F64 { @eye.sees(point).y }

pub fn Stage.distance_to(self, point: Point) -> F64 { (point - @eye.position).length() }

// This is for what has to be made out in the dark.
pub fn Stage.without_gloom(self) -> Stage {
  Stage { ..self, theme: Theme { ..@theme, gloom: 0.0 } }
}

// Adds a polygon to the pen's path.
pub fn Stage.trace(self, polygon: [Spot]) {
  visible = cut(polygon.map(spot => @sees(spot)), seen => seen.y - nearest_depth)
  trace_outline(@pen, visible.map(seen => @lens.project(seen)))
}

pub fn Stage.fill(self, polygon: [Spot], color: Color, depth: F64) {
  @pen.begin_path()
  @trace(polygon)
  @fill_path(color, depth)
}

pub fn Stage.fill_path(self, color: Color, depth: F64) {
  @pen.fill_style = @theme.seen(color, depth).css()
  @pen.fill()
}

pub fn trace_outline(pen: Pen, pixels: [Point]) {
  for index, pixel in pixels {
    if index == 0 { pen.move_to(pixel.x, pixel.y) } else { pen.line_to(pixel.x, pixel.y) }
  }
}
