// Where each point of the paper model is on the canvas, and how far it is from the eye.
import vectors { vec2, vec3 }
import ../model/sheet { Facet }
import ../rules/floor { Point, heading }
import ./polygon { Spot }

// How far the model has been turned on its stand, and how far above it the eye is, in radians.
pub data Tilt { turn: F64 = 0.0, elevation: F64 = 0.95 }

// `seen` has each of the sheet's points as the eye sees it, with y pointing away, and `pixels` has
// where it is on a canvas of this `size`. `unit` is a hundredth of the model's radius, in pixels.
pub type Projection {
  pub readonly size: Point,
  pub readonly seen: List<Spot>,
  pub readonly pixels: List<Point>,
  pub readonly unit: F64,
}

pub fn Projection.new(size: Point, spots: [Spot], tilt: Tilt) -> Projection {
  seen = as_seen(spots, tilt)
  unit = 0.0046 * min(size.x, size.y)
  scale = 100.0 * unit
  pixels = seen.map(spot => size / 2.0 + vec2(spot.x, -spot.z) * (scale / (1.0 + spot.y / 5.0)))
  Projection { size, seen, pixels, unit }
}

// The model is scaled to fill the canvas, however small it has folded.
fn as_seen(spots: [Spot], tilt: Tilt) -> List<Spot> {
  radius = spots.map(spot => spot.length()).max() else 1.0
  spots.map(spot => {
    level = spot.xy().rotate(heading(tilt.turn))
    upright = vec2(level.y, spot.z).rotate(heading(tilt.elevation))
    vec3(level.x, upright.x, upright.y) / radius
  })
}

// The line on the canvas that runs through these points of the sheet.
pub fn Projection.line(self, points: [Int]) -> List<Point> { points.map(point => @pixels[point]) }

pub fn Projection.depth_of_facet(self, facet: Facet) -> F64 {
  facet.corners.sum(corner => @seen[corner].y) / 3.0
}

// The depth of whichever of these two points is nearer.
pub fn Projection.depth_of_pair(self, one: Int, other: Int) -> F64 {
  min(@seen[one].y, @seen[other].y)
}

// Whether the facet covers this pixel, from nearer than `depth`.
pub fn Projection.hides(self, facet: Facet, pixel: Point, depth: F64) -> Bool {
  if @depth_of_facet(facet) >= depth { return false }
  [a, b, c] = facet.corners
  (one, two, three) = (@pixels[a] - pixel, @pixels[b] - pixel, @pixels[c] - pixel)
  sides = [one.cross(two), two.cross(three), three.cross(one)]
  sides.any(side => side > 0.0) != sides.any(side => side < 0.0)
}
