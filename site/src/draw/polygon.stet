// Points and flat shapes in a room. As on the plan, x is east and y is north, and z is up.
import math { tau }
import vectors { vec3 }
import ../rules/floor { Point, heading }

pub type Spot = vectors.Vec3<F64>
pub type Polygon = List<Spot>

pub fn above(point: Point, height: F64) -> Spot { vec3(point.x, point.y, height) }

// A disc on the floor.
pub fn puddle(center: Point, radius: F64) -> Polygon {
  List.filled_by(20, step => above(center + heading(tau * F64(step) / 20.0) * radius, 0.0))
}

// The part of a polygon where `measure`, which has to be linear, isn't negative.
pub fn cut(polygon: [Spot], measure: fn(Spot) -> F64) -> Polygon {
  var kept = List<Spot>()
  var previous = polygon.last() else return kept
  for spot in polygon {
    (before, now) = (measure(previous), measure(spot))
    if (before < 0.0) != (now < 0.0) { kept.push(previous.mix(spot, before / (before - now))) }
    if now >= 0.0 { kept.push(spot) }
    previous = spot
  }

  kept
}

test "a cut keeps just the part that's on one side" {
  triangle = [vec3(0.0, 0.0, 0.0), vec3(4.0, 0.0, 0.0), vec3(0.0, 4.0, 0.0)]
  tip = [vec3(3.0, 0.0, 0.0), vec3(4.0, 0.0, 0.0), vec3(3.0, 1.0, 0.0)]
  expect cut(triangle, spot => spot.x - 3.0) == tip
  expect cut(triangle, spot => spot.x - 5.0).is_empty()
}
