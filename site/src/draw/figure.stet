// Paints the visitor from any side. She carries a lantern in her right hand and waves with her
// left, so her mirror image is easy to tell from her.
import math { pi }
import vectors { vec2 }
import ../rules/floor { Point }
import ../rules/pose { Pose }
import ../world/visit { Figure }
import ./color { Color }
import ./sprite { Sprite, paint_sprite }
import ./stage { Stage }

pub const sleeve = Color("#b81d36")
pub const skin = Color("#c48257")
pub const iron = Color("#33283f")
const coat = Color("#d92b42")
const hair = Color("#35201f")
const hair_shine = Color("#55332b")
const ribbon = Color("#ffd04d")
const head_radius = 0.15

// Her own right and forward as the viewer sees them: x is across the view, and y is away.
data Stance { right: Point, forward: Point }

fn Stance.new(eye: Pose, pose: Pose) -> Stance {
  foot = eye.sees(pose.position)
  away = foot.normalize_or_zero()
  (right, forward) =
    (eye.sees(pose.position + pose.right()) - foot, eye.sees(pose.position + pose.facing) - foot)
  Stance {
    right: vec2(right.cross(away), right.dot(away)),
    forward: vec2(forward.cross(away), forward.dot(away)),
  }
}

// Where a point of her body is in the sprite. Her feet are seen from a little above.
fn Stance.at(self, right: F64, forward: F64, height: F64) -> Point {
  offset = @right * right + @forward * forward
  vec2(offset.x, height + offset.y * 0.15 * (1.45 - height))
}

pub fn paint_figure(stage: Stage, figure: Figure) {
  stance = Stance(stage.eye, figure.pose)
  is_right_side_far = stance.right.y > 0.0
  is_back_turned = stance.forward.y > -0.2
  paint_sprite(stage.without_gloom(), figure.pose.position, sprite => {
    if is_right_side_far {
      lantern_arm(sprite, stance, figure)
    } else {
      waving_arm(sprite, stance, figure)
    }

    if not is_back_turned { braid(sprite, stance, figure) }
    legs(sprite, stance, figure)
    body(sprite, stance)
    head(sprite, stance)
    if is_back_turned { braid(sprite, stance, figure) }
    if is_right_side_far {
      waving_arm(sprite, stance, figure)
    } else {
      lantern_arm(sprite, stance, figure)
    }
  })
}

fn legs(sprite: Sprite, stance: Stance, figure: Figure) {
  for side in [-1.0, 1.0] {
    (right, step) = (side * 0.085, side * figure.stride * 0.24)
    rise = max(-step, 0.0) * 0.45
    ankle = stance.at(right, step, 0.05 + rise)
    sprite.line([stance.at(right, 0.0, 0.65), ankle], 0.085, iron)
    sprite.line([ankle, stance.at(right, step + 0.1, 0.045 + rise / 2.0)], 0.1, iron)
  }
}

fn body(sprite: Sprite, stance: Stance) {
  shoulder = (0.18 * stance.right.x).hypot(0.115 * stance.forward.x)
  hem = shoulder + 0.12
  profile = [
    (0.05, 1.31),
    (shoulder - 0.03, 1.27),
    (shoulder, 1.2),
    (shoulder, 0.98),
    (hem, 0.52),
    (hem * 0.6, 0.485),
    (0.0, 0.475),
  ]
  sprite.turned_shape(vec2(0.0, 0.0), profile, coat)
  if stance.forward.y < -0.3 {
    for height in [1.12, 0.97, 0.82] { sprite.disc(stance.at(0.0, 0.11, height), 0.018, ribbon) }
  }

  sprite.oval(vec2(0.0, 1.3), 0.11, 0.045, ribbon)
}

fn lantern_arm(sprite: Sprite, stance: Stance, figure: Figure) {
  hand = stance.at(0.42, 0.16 - figure.stride * 0.05, 0.94)
  sprite.line([stance.at(0.16, 0.0, 1.21), stance.at(0.26, 0.0, 1.0), hand], 0.085, sleeve)
  sprite.line([hand, hand - vec2(0.0, 0.12)], 0.016, iron)
  sprite.lantern(hand - vec2(0.0, 0.22), 0.085, iron)
  sprite.disc(hand, 0.047, skin)
}

fn waving_arm(sprite: Sprite, stance: Stance, figure: Figure) {
  swing = figure.stride * 0.16
  elbow = stance.at(-0.23, swing / 3.0, 0.98).mix(stance.at(-0.37, 0.05, 1.34), figure.lift)
  raised = stance.at(-0.42 + figure.flutter * 0.13, 0.1, 1.64)
  hand = stance.at(-0.28, swing, 0.76).mix(raised, figure.lift)
  sprite.line([stance.at(-0.16, 0.0, 1.21), elbow, hand], 0.085, sleeve)
  sprite.disc(hand, 0.05, skin)
}

fn braid(sprite: Sprite, stance: Stance, figure: Figure) {
  (top, tip) = (stance.at(0.0, -0.14, 1.39), stance.at(figure.stride * 0.04, -0.17, 1.02))
  for knot in 0..6 {
    color = if knot % 2 == 0 { hair } else { hair_shine }
    sprite.disc(top.mix(tip, F64(knot) / 6.0), 0.052 - 0.003 * F64(knot), color)
  }

  sprite.turned_shape(tip, [(0.01, 0.0), (0.035, -0.07), (0.0, -0.12)], hair)
  sprite.turned_shape(tip, [(0.0, 0.02), (0.07, 0.05), (0.07, -0.03), (0.0, 0.0)], ribbon)
}

fn head(sprite: Sprite, stance: Stance) {
  center = vec2(0.0, 1.46)
  sprite.disc(center + vec2(0.0, 0.012), head_radius + 0.012, hair)
  sprite.oval(center + vec2(0.0, 0.1), 0.085, 0.04, hair_shine)

  // Her face is a patch on a globe, and `turn` is 0 when it points at the viewer.
  turn = stance.forward.x.atan2(-stance.forward.y)
  latitudes = [0.42, 0.1, -0.2, -0.5, -0.8, -1.1, -1.45]
  one_cheek = latitudes.map(latitude => center + on_head(turn - 1.15, latitude))
  other_cheek = latitudes.map(latitude => center + on_head(turn + 1.15, latitude))
  sprite.shape(one_cheek + other_cheek.reversed(), skin)
  for longitude in [turn - 0.42, turn + 0.42] {
    if longitude.abs() < 1.35 {
      sprite.oval(center + on_head(longitude, 0.0), 0.014, 0.02, hair)
    }
  }

  if turn.abs() < 1.3 {
    smile = [(-0.26, -0.42), (0.0, -0.52), (0.26, -0.42)]
    sprite.line(smile.map(((across, down)) => center + on_head(turn + across, down)), 0.012, sleeve)
  }
}

// A point on the far side of her head is moved to its rim.
fn on_head(longitude: F64, latitude: F64) -> Point {
  vec2(longitude.clamp(-pi / 2.0, pi / 2.0).sin() * latitude.cos(), latitude.sin()) * head_radius
}
