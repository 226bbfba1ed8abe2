// The shapes that the nine rooms are best known by. Paper that's only pulled shut crumples, so the
// model of a right answer is drawn toward one of these. Each is made for one room's seams, and a
// new room with four walls gets the one for its pattern of seams.
import math { pi, tau }
import vectors { vec2, vec3 }
import ../draw/polygon { Spot, above }
import ../rules/floor { Point, heading }
import ../rules/room { Room }
import ./sheet { Place }

pub type Form =
  | doughnut
  | ball
  | band
  | bottle
  | cross_cap
  | hat
  | twisted_ring
  | capped_ring
  | pretzel
  | four_walled(Pattern, first_wall: Int)

// Every way to join four walls is one of these, if you begin at the right wall. Its word has a
// letter for each wall: a seam's two are the same, and are capitals if it's flipped.
pub table Pattern  | word: Str {
  cone             | "-aa-"
  tube             | "a-a-"
  band             | "A-A-"
  slanted_band     | "-AA-"
  ball             | "abba"
  doughnut         | "abab"
  bottle           | "aBaB"
  slanted_bottle   | "AABB"
  cross_cap        | "ABAB"
  zipped_cross_cap | "AbbA"
}

// It's none for a larger room, and for one with no seams.
pub fn Form.for_four_walls(room: Room) -> Form? {
  if room.walls.size != 4 { return none }
  for first_wall in 0..4 {
    word = word_for(room, first_wall)
    pattern = Pattern.all.first_where(pattern => pattern.word == word) else continue
    return :four_walled(pattern, first_wall)
  }

  none
}

fn word_for(room: Room, first_wall: Int) -> Text {
  walls = List.filled_by(4, step => (first_wall + step) % 4)
  first_open = walls.first_where(wall => room.walls[wall].is_open)
  letters = walls.map(wall => {
    exit = room.exit(wall) else return "-"
    letter = if first_open == wall or first_open == exit.partner { "a" } else { "b" }
    if exit.is_flipped { letter.upper_ascii() } else { letter }
  })

  letters.join("")
}

// Where a place on the floor ends up. Any size and center will do.
pub fn Form.spot_for(self, place: Place) -> Spot {
  match self {
    :doughnut => doughnut(place)
    :ball => ball(place)
    :band => band(stretched(place, square))
    :bottle => bottle(stretched(place, square))
    :cross_cap => cross_cap(place)
    :hat => hat(place)
    :twisted_ring => twisted_ring(place)
    :capped_ring => capped_ring(place)
    :pretzel => pretzel(place)
    :four_walled(pattern, first_wall) => {
      spot = pattern.spot_for(Place { ..place, wall: (place.wall + 4 - first_wall) % 4 })
      above(spot.xy().rotate(heading(F64(first_wall) * pi / 2.0)), spot.z)
    }
  }
}

fn Pattern.spot_for(self, place: Place) -> Spot {
  match self {
    :cone => cone(stretched(place, triangle))
    :tube => tube(stretched(place, square))
    :band => band(stretched(place, square))
    :slanted_band => slanted_band(stretched(place, triangle))
    :ball => ball(place)
    :doughnut => square_doughnut(stretched(place, square))
    :bottle => bottle(stretched(place, square))
    :slanted_bottle => slanted_bottle(stretched(place, diamond))
    :cross_cap => upright_cap(heading((F64(place.wall) + place.along) * pi / 2.0) * place.outward)
    :zipped_cross_cap => zipped_cross_cap(stretched(place, triangle))
  }
}

const square = [(-1.0, -1.0), (1.0, -1.0), (1.0, 1.0), (-1.0, 1.0)]
const diamond = [(0.0, -1.0), (1.0, 0.0), (0.0, 1.0), (-1.0, 0.0)]
const triangle = [(0.0, -1.0), (2.0, -1.0), (0.0, 1.0), (-2.0, -1.0)]
const tube_radius = 0.45

// Where the place would be if the floor were stretched to have these corners.
fn stretched(place: Place, corners: [(F64, F64)]) -> Point {
  (start, end) = (corners[place.wall], corners[(place.wall + 1) % corners.size])
  vec2(start.0, start.1).mix(vec2(end.0, end.1), place.along) * place.outward
}

// A point of a cross-section that's carried round a circle of radius 1.
fn swept(section: Point, angle: F64) -> Spot {
  above(heading(angle) * (1.0 + section.x), section.y)
}

// This hexagon's opposite sides are a whole number of turns apart, in both coordinates.
fn doughnut(place: Place) -> Spot {
  hexagon = [(-2.0, -1.0), (-1.0, -2.0), (1.0, -1.0), (2.0, 1.0), (1.0, 2.0), (-1.0, 1.0)]
  angles = stretched(place, hexagon) * (tau / 3.0)
  swept(heading(-pi / 2.0 - angles.y) * tube_radius, angles.x - pi / 2.0)
}

fn square_doughnut(point: Point) -> Spot {
  swept(heading(-pi * (point.y + 0.5)) * tube_radius, pi * (point.x - 0.5))
}

fn tube(point: Point) -> Spot {
  section = heading(pi * (point.y - 0.5)) * tube_radius
  above(vec2(point.x, section.x).rotate(heading(-pi / 4.0)), section.y)
}

fn ball(place: Place) -> Spot {
  Point { x, y } = stretched(place, diamond)
  latitude = y * pi / 2.0
  around = heading(pi * share(x, 1.0 - y.abs())) * latitude.cos()
  above(vec2(around.y, latitude.sin()).rotate(heading(-pi / 4.0)), -around.x)
}

fn hat(place: Place) -> Spot {
  cone(stretched(place, [(-2.0, -1.0), (2.0, -1.0), (1.0, 0.0), (0.0, 1.0), (-1.0, 0.0)]))
}

fn cone(point: Point) -> Spot {
  Point { x, y } = point
  above(heading(-pi * share(x, 1.0 - y) - pi / 4.0) * (0.42 * (1.0 - y)), y)
}

// At a pole, the whole is nothing.
fn share(part: F64, whole: F64) -> F64 {
  if whole < 0.000_001 { 0.0 } else { part / whole }
}

fn band(point: Point) -> Spot {
  Point { x, y } = point
  swept(heading(y * pi / 2.0) * (0.4 * x), y * pi)
}

// The triangle's base goes twice round, as the band's one edge.
fn slanted_band(point: Point) -> Spot { band(vec2(point.y, point.x)) }

// The tube swells into the bottle's belly, and its neck curls round and goes in through the side.
fn bottle(point: Point) -> Spot {
  Point { x, y } = point
  path = heading(pi * (x + 1.0))
  section = heading(pi * (y + 0.5)) * (4.0 - 2.0 * path.x)
  spine = vec2(6.0 * path.x * (1.0 + path.y), 14.0 * path.y)
  outward = if x < 0.0 { path } else { vec2(-1.0, 0.0) }
  above(spine + outward * section.x, -section.y)
}

// The diamond's two tips are cut off, turned over and laid beside the rest, which makes a square.
fn slanted_bottle(point: Point) -> Spot {
  (along, around) = (2.0 * point.y, point.x - 0.5)
  if along.abs() <= 1.0 { return bottle(vec2(along, around)) }
  bottle(vec2(if along > 0.0 { along - 2.0 } else { along + 2.0 }, -around))
}

// A figure of eight that makes half a turn on its way round is a Klein bottle too.
fn twisted_ring(place: Place) -> Spot {
  Point { x, y } = stretched(place, diamond)
  angle = pi * (0.5 - x)
  eight = vec2(0.5 * angle.sin(), 0.25 * (2.0 * angle).sin())
  swept(eight.rotate(heading(pi * y)), tau * y)
}

// Two of the room's seams close it into a disc, and the third joins opposite points of the rim.
fn cross_cap(place: Place) -> Spot {
  oblong = [(-1.0, -1.0), (0.0, -1.0), (1.0, -1.0), (1.0, 1.0), (0.0, 1.0), (-1.0, 1.0)]
  Point { x, y } = stretched(place, oblong)
  northward = (y + 1.0) / 2.0
  upright_cap(heading(-pi * x).times(vec2(0.3 + 0.7 * northward, northward)))
}

// The plain seam closes the triangle into a disc, with its tip in the middle.
fn zipped_cross_cap(point: Point) -> Spot {
  upright_cap(heading(pi * share(point.x, 1.0 - point.y)) * ((1.0 - point.y) / 2.0))
}

fn upright_cap(point: Point) -> Spot {
  spot = capped(point)
  vec3(spot.x, 0.8 * spot.y, -spot.z)
}

// Wraps up a disc of radius 1, so that opposite points of its rim meet.
fn capped(point: Point) -> Spot {
  slant = heading(point.length() * pi / 2.0)
  Spot { x, y, z } = above(point.normalize_or_zero() * slant.y, slant.x)
  vec3(2.0 * x * z, 2.0 * y * z, z * z - x * x)
}

// Walls 1 to 4 make one handle, and the rest make another that faces it.
fn pretzel(place: Place) -> Spot {
  wall = (place.wall + 7) % 8
  spot = handle(Place { ..place, wall: wall % 4 })
  if wall < 4 { spot } else { above(-spot.xy(), spot.z) }
}

// Walls 1 to 4 make a handle, and the other two make a cross-cap that's sewn to its mouth.
fn capped_ring(place: Place) -> Spot {
  wall = (place.wall + 5) % 6
  if wall < 4 { return handle(Place { ..place, wall }) }
  around = F64(wall - 4) + place.along
  on_disc = heading(-pi * around) * place.outward
  cap = capped(on_disc).times(vec3(-0.5, 0.9, -tube_radius))
    + vec3(1.3 * on_disc.y * on_disc.y, 0.0, 0.0)
  mouth = handle(Place { wall: 0, along: 0.0, outward: place.outward })
  lip = vec3(0.0, mouth.y * (around - 1.0), mouth.z)

  // The cap gives way to the mouth beside the handle, but never along its own seam.
  share_of_cap = (pi * around / 2.0).sin().pow(1.0 - place.outward.powi(3))
  lip.mix(cap + vec3(0.6 * (pi * place.outward).sin(), 0.0, 0.0), share_of_cap)
}

// Four wedges of the floor, as a doughnut with a slice cut off where x is 0. The two lines from the
// floor's center that bound them are the lips of that mouth.
fn handle(place: Place) -> Spot {
  Point { x, y } = stretched(place, square)
  section = heading(-pi * (y + 0.5)) * tube_radius
  gap = min(1.0 / (1.0 + section.x), 1.0).acos()
  turns = (x - y) / 2.0 + (if place.wall < 2 { 0.0 } else { 1.0 })
  swept(section, gap + turns * (tau - 2.0 * gap)) - vec3(1.0, 0.0, 0.0)
}
