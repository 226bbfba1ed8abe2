// Perspective: where on the canvas something appears.
import vectors { vec2 }
import ../rules/floor { Point }
import ../world/sight { Span }
import ./polygon { Spot }

const eye_height = 1.45
const furthest_pick = 5.0

// A wider view has more copies in it, so a very long, low window zooms in instead.
const widest_spread = 8.0

// The canvas's size, in its own pixels. The view is at least `spread` meters wide for each meter
// ahead, which by default takes in the first room's three tunnels.
pub data Lens { width: F64, height: F64, spread: F64 = 2.3 }

fn Lens.focal_length(self) -> F64 {
  (@height * 0.85).clamp(@width / widest_spread, @width / @spread)
}

pub fn Lens.horizon(self) -> F64 { (@height * 0.46).round() }

// How many pixels a meter takes up at this depth.
pub fn Lens.scale(self, depth: F64) -> F64 { @focal_length() / depth }

pub fn Lens.span(self) -> Span { Span { left: @slope_at(0.0), right: @slope_at(@width) } }

pub fn Lens.slope_at(self, x: F64) -> F64 { (x - @width / 2.0) / @focal_length() }
pub fn Lens.x_of(self, slope: F64) -> F64 { @width / 2.0 + slope * @focal_length() }

// In `seen`, x is to the right of the eye, y is ahead of it, and z is the height above the floor.
pub fn Lens.project(self, seen: Spot) -> Point {
  scale = @scale(seen.y)
  vec2(@width / 2.0 + seen.x * scale, @horizon() + (eye_height - seen.z) * scale)
}

// The place on the floor that's under a pixel, or a few meters that way if it's further off.
pub fn Lens.floor_at(self, x: F64, y: F64) -> Point {
  ray = vec2(@slope_at(x), 1.0)
  depth = eye_height * @focal_length() / max(y - @horizon(), 1.0)
  ray * min(depth, furthest_pick / ray.length())
}

test "picking a pixel finds the place that was painted there" {
  lens = Lens { width: 940.0, height: 740.0 }
  pixel = lens.project(vectors.vec3(-1.0, 3.0, 0.0))
  expect (lens.floor_at(pixel.x, pixel.y) - vec2(-1.0, 3.0)).length() < 0.001
  expect lens.floor_at(470.0, 0.0) == vec2(0.0, 5.0)
}
