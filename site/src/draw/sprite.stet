// Paints something small as a flat picture that faces the eye. Its coordinates are in meters from
// where it stands, with x to the right and y up.
import browser
import math { tau }
import ../rules/floor { Point }
import ./color { Color }
import ./polygon { above }
import ./stage { Pen, Stage, trace_outline }
import ./theme { Theme }

const nearest_depth = 0.1
const largest_radius = 0.5
const flame = Color("#fff3c2")
pub const firelight = Color("#ffc966")

pub data Sprite { pen: Pen, theme: Theme, depth: F64 }

pub fn paint_sprite(stage: Stage, position: Point, paint: fn(Sprite)) {
  seen = stage.sees(above(position, 0.0))
  if seen.y < nearest_depth or not stage.may_show(position, largest_radius) { return }
  (foot, scale) = (stage.lens.project(seen), stage.lens.scale(seen.y))
  stage.pen.set_transform(scale, 0, 0, -scale, foot.x, foot.y)
  paint(Sprite { pen: stage.pen, theme: stage.theme, depth: seen.y })
  stage.pen.reset_transform()
}

pub fn Sprite.disc(self, center: Point, radius: F64, color: Color) {
  @oval(center, radius, radius, color)
}

pub fn Sprite.oval(self, center: Point, half_width: F64, half_height: F64, color: Color) {
  @pen.begin_path()
  @pen.ellipse(center.x, center.y, half_width, half_height, 0, 0, tau)
  @fill(color)
}

pub fn Sprite.shape(self, outline: [Point], color: Color) {
  @pen.begin_path()
  trace_outline(@pen, outline)
  @fill(color)
}

// A shape that's the same on both sides of an upright line through `base`.
pub fn Sprite.turned_shape(self, base: Point, profile: [(F64, F64)], color: Color) {
  right = profile.map(((x, y)) => base + Point { x, y })
  left = profile.map(((x, y)) => base + Point { x: -x, y })
  @shape(right + left.reversed(), color)
}

pub fn Sprite.line(self, points: [Point], width: F64, color: Color) {
  @pen.begin_path()
  trace_outline(@pen, points)
  @pen.line_width = width
  @pen.line_cap = :round
  @pen.line_join = :round
  @pen.stroke_style = @theme.seen(color, @depth).css()
  @pen.stroke()
}

// A lantern's light isn't dimmed by the gloom, and it carries further through the haze.
pub fn Sprite.lantern(self, center: Point, size: F64, frame: Color) {
  strength = @theme.clarity(@depth * 0.7)
  radius = size * (3.5 + 7.0 * @theme.gloom)
  halo = @pen.create_radial_gradient(center.x, center.y, 0, center.x, center.y, radius)
  halo.add_color_stop(0, firelight.css(opacity: 0.75 * strength))
  halo.add_color_stop(0.35, firelight.css(opacity: 0.24 * strength))
  halo.add_color_stop(1, firelight.css(opacity: 0.0))
  @pen.fill_style = halo
  @pen.fill_rect(center.x - radius, center.y - radius, 2.0 * radius, 2.0 * radius)

  casing = [(0.2, 1.55), (1.05, 1.0), (0.88, 0.9), (0.68, -1.0), (0.8, -1.2)]
  @turned_shape(center, casing.map(((x, y)) => (x * size, y * size)), frame)
  glowing = Sprite { pen: @pen, theme: Theme { ..@theme, gloom: 0.0 }, depth: @depth * 0.6 }
  glowing.turned_shape(center, [(0.72 * size, 0.85 * size), (0.54 * size, -0.92 * size)], firelight)
  glowing.oval(center, 0.36 * size, 0.62 * size, flame)
}

fn Sprite.fill(self, color: Color) {
  @pen.fill_style = @theme.seen(color, @depth).css()
  @pen.fill()
}
