// One stay in a level: how she moves about as time passes. It knows nothing about the page.
import vectors { vec2 }
import ../rules/floor { Point }
import ../rules/pose { Pose }
import ../rules/visitor { Visitor }
import ./level { Level }
import ./masonry { Obstacle, pushed_clear }
import ./paint { Paint }
import ./throwing { landing_place }

const body_radius = 0.25
const walking_speed = 2.3
const turning_speed = 2.0
const wave_seconds = 1.8

// A move is made in steps that are too short to carry anything into the stone.
const longest_step = 0.05

// What the player is asking for. Each part runs from -1 to 1.
pub data Steering { forward: F64 = 0.0, right: F64 = 0.0, turn: F64 = 0.0 }

// What's left of a walk that she was sent on: a turn to her right, and then a distance.
data Errand { turn: F64, distance: F64 }

pub type Visit {
  pub readonly visitor: Visitor,
  pub paint: Paint,
  level: Level,
  obstacles: List<Obstacle>,
  // This follows the player's steering a moment late, so that she starts and stops smoothly.
  motion: Steering = Steering {},
  errand: Errand? = none,
  meters_walked: F64 = 0.0,
  wave_seconds_left: F64 = 0.0,
}

pub fn Visit.new(level: Level, take paint: Paint = Paint()) -> Visit {
  visitor = Visitor(level.floor, level.start, vec2(0.0, 1.0))
  Visit { visitor, paint, level, obstacles: level.obstacles_to_walking() }
}

pub fn Visit.pose(self) -> Pose { @visitor.pose }

pub fn Visit.advance(edit self, seconds: F64, steering: Steering) {
  claim @visitor.route.starts_with((old @visitor).route)

  if steering != Steering {} { @errand = none }
  wanted = if @errand is none { steering } else { @follow_errand(seconds) }
  @motion = Steering {
    forward: approach(@motion.forward, wanted.forward, 7.0 * seconds),
    right: approach(@motion.right, wanted.right, 7.0 * seconds),
    turn: approach(@motion.turn, wanted.turn, 8.0 * seconds),
  }

  if @motion.turn != 0.0 { @visitor.turn(@motion.turn * turning_speed * seconds) }
  pace = vec2(@motion.right, @motion.forward)
  @walk(pace / max(pace.length(), 1.0) * (walking_speed * seconds))
  @paint.advance(seconds)
  @wave_seconds_left = max(@wave_seconds_left - seconds, 0.0)
}

// Turns and moves her at once, as a drag does.
pub fn Visit.nudge(edit self, turn: F64, forward: F64) {
  claim @visitor.route.starts_with((old @visitor).route)

  @errand = none
  @visitor.turn(turn)
  @walk(vec2(0.0, forward))
}

// Sends her to a place that she sees, where x is to her right and y is ahead of her.
pub fn Visit.head_for(edit self, place: Point) {
  @errand = Errand { turn: place.x.atan2(place.y), distance: place.length() }
}

pub fn Visit.call_off_errand(edit self) { @errand = none }

fn Visit.follow_errand(edit self, seconds: F64) -> Steering {
  Errand { turn, distance } = @errand else return Steering {}
  if turn != 0.0 {
    left = approach(turn, 0.0, (0.6 + 7.0 * turn.abs()) * seconds)
    @visitor.turn(turn - left)
    @errand = Errand { turn: left, distance }
    return Steering {}
  }

  @errand = if distance > 0.0 {
    Errand { turn, distance: distance - walking_speed * seconds }
  } else {
    none
  }

  Steering { forward: 1.0 }
}

fn Visit.walk(edit self, move: Point) {
  slide(edit @visitor, move, @obstacles)
  @meters_walked += move.length()
}

// Moves someone by `move`, as she sees it, through any seams and along any obstacles.
fn slide(edit visitor: Visitor, move: Point, obstacles: [Obstacle]) {
  steps = (move.length() / longest_step).ceil()
  for _ in 0..steps.to_int_clamped() {
    pose = visitor.pose
    ahead = pose.position + (pose.right() * move.x + pose.facing * move.y) / steps
    clear = pushed_clear(ahead, body_radius, obstacles) else return
    visitor.step_to(clear)
  }
}

fn approach(value: F64, goal: F64, most: F64) -> F64 { goal.clamp(value - most, value + most) }

pub fn Visit.throw_paint(edit self) {
  // It's the paint that crosses, so a throw never moves her or mirrors her.
  claim identical(@visitor, old @visitor)

  @paint.spill(landing_place(@visitor, @level))
}

// A wave that has begun is left to finish, so that her hand never jumps.
pub fn Visit.wave(edit self) {
  if @wave_seconds_left == 0.0 { @wave_seconds_left = wave_seconds }
}

// `stride` swings between -1 and 1 as she walks. `lift` is how high her waving hand is, from 0 to
// 1, and `flutter` is how far it leans, from -1 to 1.
pub data Figure { pose: Pose, stride: F64 = 0.0, lift: F64 = 0.0, flutter: F64 = 0.0 }

pub fn Visit.figure(self) -> Figure {
  vigor = min(@motion.forward.hypot(@motion.right), 1.0)
  Figure {
    pose: @pose(),
    stride: (@meters_walked * 4.2).sin() * vigor,
    lift: min(5.0 * min(@wave_seconds_left, wave_seconds - @wave_seconds_left), 1.0),
    flutter: (@wave_seconds_left * 13.0).sin(),
  }
}
