// Where thrown paint ends up: it flies in a straight line, and then runs out onto open floor.
import ../rules/floor { Point, heading }
import ../rules/pose { Pose }
import ../rules/visitor { Visitor }
import ./level { Level }
import ./masonry { Obstacle, hair, thickness }

const throw_distance = 2.2

// Each step is too short to go right through a doorway.
const steps_in_flight = 44

// How much floor a splash needs around its middle.
const clearance = 0.25

// This is enough to get off any threshold, or clear of furniture that stands in the open.
const short_run = 0.5

pub fn landing_place(thrower: Visitor, level: Level) -> Point {
  resting_place(end_of_flight(thrower, level.obstacles_to_paint()), level)
}

fn end_of_flight(thrower: Visitor, obstacles: [Obstacle]) -> Pose {
  step = throw_distance / F64(steps_in_flight)
  var drop = copy thrower
  for _ in 0..steps_in_flight {
    pose = drop.pose
    nearest = obstacles.filter_map(obstacle => obstacle.distance_ahead_of(pose)).min()
    if nearest is some(distance) and distance < step + hair {
      drop.step_to(pose.position + pose.facing * distance)
      break
    }

    drop.step_to(pose.position + pose.facing * step)
  }

  drop.pose
}

// The nearest open floor to where it fell.
fn resting_place(fall: Pose, level: Level) -> Point {
  place = off_the_walls(fall.position, level)
  if is_clear_of_furniture(place, level) { return place }
  places_around_furniture(level)
      .filter(spot => is_clear_of_furniture(spot, level))
      .min_by(spot => cost_of_run(fall.sees(spot)))
    else panic("furniture has floor beside it")
}

// Behind furniture in a corner, no splash fits. One that has to run a long way keeps near the line
// of its throw, so that it comes back the way that it went in, and not round the other side.
fn cost_of_run(run: Point) -> F64 {
  if run.length() <= short_run { run.length() } else { run.length() + run.x.abs() }
}

// It runs off a threshold too, so that it's plainly on one side of the seam.
fn off_the_walls(point: Point, level: Level) -> Point {
  var place = point
  for edge in level.floor.edges {
    place += edge.inward() * max(thickness + clearance - edge.depth_of(place), 0.0)
  }

  place
}

fn places_around_furniture(level: Level) -> List<Point> {
  level.props.flat_map(prop => List.filled_by(360, degrees => {
    away = heading(F64(degrees).to_radians())
    off_the_walls(prop.position + away * (prop.kind.radius + clearance), level)
  }))
}

fn is_clear_of_furniture(place: Point, level: Level) -> Bool {
  level.props.all(prop => (place - prop.position).length() > prop.kind.radius + clearance - hair)
}
