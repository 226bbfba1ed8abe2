import vectors { vec2 }
import ../rules/floor { Point }
import ./level { Level }
import ./levels { levels }
import ./visit { Visit }

fn splash_from(level: Level, start: Point, facing: Point) -> Point {
  var visit = Visit(Level { ..level, start })
  visit.nudge(facing.x.atan2(facing.y), 0.0)
  visit.throw_paint()
  visit.paint.splashes[0].position
}

test "paint that's thrown at the stone beside a doorway stays on this side of the seam" {
  splash = splash_from(levels[2], vec2(-1.6, -2.0), vec2(1.0, -1.0))
  expect (splash - vec2(-1.32, -2.28)).length() < 0.5
}

test "paint doesn't slide along the wall that it hits" {
  splash = splash_from(levels[2], vec2(-1.0, 0.0), vec2(-1.0, 1.0))
  expect (splash - vec2(-1.88, 0.88)).length() < 0.5
}

test "paint flies all the way through a doorway, or along a wall that she stands against" {
  (start, landing) = each((vec2(-0.4, 1.5), vec2(0.4, -1.3)), (vec2(-1.63, -1.0), vec2(-1.63, 1.2)))
  expect (splash_from(levels[2], start, vec2(0.0, 1.0)) - landing).length() < 0.001
}
