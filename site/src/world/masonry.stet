// Gives each wall a thickness and a doorway, and keeps people out of the stone.
import ../rules/floor { Edge, Floor, Point }
import ../rules/pose { Pose }

// Each wall reaches this far into the room, so a doorway is a tunnel that's twice as deep.
pub const thickness = 0.22

// This is too little to see, and more than any error in rounding.
pub const hair = 0.000_000_001

const widest_door = 2.3
const narrowest_pier = 0.5
const most_pushes = 4

// A wall as it's built. Its face runs from `start` to `end`. A doorway's size follows from its
// wall's length, so the two ends of a seam always match.
pub data Facade { edge: Edge, start: Point, end: Point, door_width: F64? }

pub fn facades_of(floor: Floor) -> List<Facade> {
  count = floor.edges.size
  List.filled_by(count, wall => {
    edge = floor.edges[wall]
    door_width = min(edge.length - 2.0 * narrowest_pier, widest_door)
    Facade {
      edge,
      start: inner_corner(floor.edges[(wall + count - 1) % count], edge),
      end: inner_corner(edge, floor.edges[(wall + 1) % count]),
      door_width: if floor.room.walls[wall].is_open { door_width } else { none },
    }
  })
}

fn inner_corner(before: Edge, after: Edge) -> Point {
  miter = thickness / (1.0 + before.along.dot(after.along))
  after.start() + (before.inward() + after.inward()) * miter
}

// Everything within `radius` of the line from `start` to `end` is solid.
pub data Obstacle { start: Point, end: Point, radius: F64 = 0.0 }

pub fn Facade.obstacles(self) -> List<Obstacle> {
  width = @door_width else return [Obstacle { start: @start, end: @end }]
  [(@start, -width / 2.0), (@end, width / 2.0)].flat_map(((corner, jamb)) => [
    Obstacle { start: corner, end: @edge.at(jamb, thickness) },
    Obstacle { start: @edge.at(jamb, thickness), end: @edge.at(jamb, -thickness) },
  ])
}

// Where something of this radius ends up, once the obstacles that it overlaps have pushed it away.
// It's none in a gap that's too narrow, where they only push it back and forth.
pub fn pushed_clear(point: Point, radius: F64, obstacles: [Obstacle]) -> Point? {
  var position = point
  for _ in 0..most_pushes {
    // The nearest pushes first, or a corner would nudge someone who's only brushing its wall.
    nearest = obstacles.min_by(obstacle => obstacle.distance_to(position)) else return position
    overlap = radius - nearest.distance_to(position)
    if overlap < 0.001 { return position }
    position += (position - nearest.nearest_to(position)).normalize_or_zero() * overlap
  }

  none
}

pub fn Obstacle.distance_to(self, point: Point) -> F64 {
  (point - @nearest_to(point)).length() - @radius
}

// How far straight ahead of a pose this begins, if it's in the way at all. That's exact for a round
// obstacle or a thin one, and there's no other kind.
pub fn Obstacle.distance_ahead_of(self, pose: Pose) -> F64? {
  (start, end) = (pose.sees(@start), pose.sees(@end))
  share = if start.x == end.x { 0.0 } else { (start.x / (start.x - end.x)).clamp(0.0, 1.0) }
  Point { x, y } = start.mix(end, share)

  // Without the hair, a line could slip through the corner where two of these meet.
  if y < 0.0 or x.abs() > @radius + hair { return none }
  y - max(@radius * @radius - x * x, 0.0).sqrt()
}

fn Obstacle.nearest_to(self, point: Point) -> Point {
  if @start == @end { return @start }
  line = @end - @start
  @start.mix(@end, ((point - @start).dot(line) / line.length_squared()).clamp(0.0, 1.0))
}
