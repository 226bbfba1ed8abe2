import math { tau }
import random
import vectors { vec2 }
import ../rules/floor { Point, heading }
import ../rules/pose { Pose }
import ./design { Switches, designs_on }
import ./level { Level }
import ./levels { levels }
import ./masonry { Facade, thickness }
import ./visit { Visit }

fn splash_from(level: Level, start: Point, facing: Point) -> Point {
  var visit = Visit(Level { ..level, start })
  visit.nudge(facing.x.atan2(facing.y), 0.0)
  visit.throw_paint()
  visit.paint.splashes[0].position
}

test "paint that's thrown at the stone beside a doorway stays on this side of the seam" {
  splash = splash_from(levels[2], vec2(-1.6, -2.0), vec2(1.0, -1.0))
  expect (splash - vec2(-1.32, -2.28)).length() < 0.5
}

test "paint doesn't slide along the wall that it hits" {
  splash = splash_from(levels[2], vec2(-1.0, 0.0), vec2(-1.0, 1.0))
  expect (splash - vec2(-1.88, 0.88)).length() < 0.5
}

test "paint flies all the way through a doorway, or along a wall that she stands against" {
  (start, landing) = each((vec2(-0.4, 1.5), vec2(0.4, -1.3)), (vec2(-1.63, -1.0), vec2(-1.63, 1.2)))
  expect (splash_from(levels[2], start, vec2(0.0, 1.0)) - landing).length() < 0.001
}

// What follows is a slow model of a throw, which knows nothing of obstacles or steps.

fn is_stone(facade: Facade, point: Point) -> Bool {
  offset = (point - facade.edge.middle).dot(facade.edge.along).abs()
  is_in_wall = facade.edge.depth_of(point) < thickness and offset <= facade.edge.length / 2.0
  is_in_wall and offset >= (facade.door_width else 0.0) / 2.0
}

fn is_solid(level: Level, point: Point) -> Bool {
  level.facades().any(facade => is_stone(facade, point))
    or level.props.any(prop => (point - prop.position).length() < prop.kind.radius)
}

// Each distance ahead at which the line may enter the stone, some furniture or a seam.
fn boundaries(level: Level, line: Pose) -> List<F64> {
  var found = List<F64>()
  for facade in level.facades() {
    (edge, half) = (facade.edge, (facade.door_width else 0.0) / 2.0)
    for depth in [0.0, thickness] {
      found.push((depth - edge.depth_of(line.position)) / line.facing.dot(edge.inward()))
    }

    for jamb in [edge.at(-half, 0.0), edge.at(half, 0.0)] {
      found.push((jamb - line.position).dot(edge.along) / line.facing.dot(edge.along))
    }
  }

  for prop in level.props {
    Point { x, y } = line.sees(prop.position)
    if x.abs() < prop.kind.radius { found.push(y - (prop.kind.radius.powi(2) - x * x).sqrt()) }
  }

  found.filter(distance => distance > 0.0).sorted_by(distance => distance)
}

// Where a straight line of this length first meets anything solid, or else ends.
fn end_of(level: Level, line: Pose, length: F64) -> Pose {
  for boundary in boundaries(level, line) {
    distance = boundary + 0.000_000_1
    if distance > length { break }
    here = Pose { ..line, position: line.position + line.facing * distance }
    if is_solid(level, here.position) { return here }
    wall = level.floor.wall_in_front_of(here.position) else continue
    return end_of(level, here.through(level.floor, wall), length - distance)
  }

  Pose { ..line, position: line.position + line.facing * length }
}

// Whether a point has this much open floor all round it.
fn has_floor_around(level: Level, point: Point, room: F64) -> Bool {
  level.floor.edges.all(edge => edge.depth_of(point) - thickness >= room)
    and level.props.all(prop => (point - prop.position).length() - prop.kind.radius >= room)
}

// Throws from all over a room, its doorways included. Each gives the line's end, and the splash.
fn random_throws(room: Int, level: Level) -> List<(Pose, Point)> {
  obstacles = level.obstacles_to_walking()
  var dice = random.new(u64(room)), throws = List<(Pose, Point)>()
  while throws.size < 1000 {
    position = vec2(dice.float() - 0.5, dice.float() - 0.5) * 8.0
    her = Pose { position, facing: heading(tau * dice.float()) }
    if level.floor.edges.any(edge => edge.depth_of(position) < 0.01) { continue }
    if is_solid(level, position) { continue }
    if obstacles.any(obstacle => obstacle.distance_to(position) < 0.25) { continue }
    throws.push((end_of(level, her, 2.2), splash_from(level, position, her.facing)))
  }

  throws
}

// The longest runs are from behind furniture in a corner. A splash that crossed a seam which the
// line doesn't would be further off than those.
test "in every room, a splash lies by the end of the line that she threw along" {
  room = each(0..levels.size)
  for (end, splash) in random_throws(room, levels[room]) {
    run = end.sees(splash)
    expect run.length() < 1.3 and run.x.abs() < 0.75
  }
}

test "in a new room on each floor too, a splash lies on open floor by the end of that line" {
  floor = each(0..levels.size)
  designs = designs_on(floor, Switches {})
  level = designs[each(designs.size / 3, designs.size - 1)].level()
  for (end, splash) in random_throws(floor, level) {
    run = end.sees(splash)
    expect run.length() < 1.3 and run.x.abs() < 0.75 and has_floor_around(level, splash, 0.249)
  }
}

test "in every room, a splash runs just far enough to lie on open floor" {
  room = each(0..levels.size)
  level = levels[room]
  for (end, splash) in random_throws(room, level) {
    expect has_floor_around(level, splash, 0.249)
    run = (splash - end.position).length()
    if has_floor_around(level, end.position, 0.25) {
      expect run < 0.001
      continue
    }

    shorter = (run - 0.05).clamp(0.0, 0.48)
    for step in 0..32 {
      nearer = end.position + heading(tau * F64(step) / 32.0) * shorter
      expect not has_floor_around(level, nearer, 0.25)
    }
  }
}

// The tree at (1.7, 1.7) leaves a gap of 22 cm, and the line goes through that to the north wall.
test "paint that falls behind a tree in a corner runs back, and not on round the tree" {
  splash = splash_from(levels[1], vec2(1.93, 0.5), vec2(0.1, 1.0))
  expect (splash - vec2(1.93, 1.245)).length() < 0.02
}

test "paint that's thrown right into a corner doesn't slip through it" {
  way = each(vec2(1.0, 1.0), vec2(1.0, -1.0), vec2(-1.0, 1.0), vec2(-1.0, -1.0))
  bare = Level { ..levels[1], props: [] }
  for step in 0..100 {
    expect (splash_from(bare, way * (0.9 + 0.01 * F64(step)), way) - way * 1.93).length() < 0.001
  }
}
