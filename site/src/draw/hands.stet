// Paints her own hands at the bottom of the view, so that she can compare them with the others'.
import browser
import vectors { vec2 }
import ../rules/floor { heading }
import ../world/visit { Figure }
import ./figure { iron, skin, sleeve }
import ./sprite { Sprite }
import ./stage { Stage }

pub fn paint_hands(stage: Stage, figure: Figure) {
  Stage { pen, lens, theme, .. } = stage.without_gloom()
  sprite = Sprite { pen, theme, depth: 0.0 }

  // Each arm is drawn from its own bottom corner, in units of the canvas's shorter side.
  scale = min(lens.width, lens.height)
  pen.set_transform(scale, 0, 0, -scale, lens.width, lens.height)
  right_hand(sprite, figure)
  pen.set_transform(scale, 0, 0, -scale, 0, lens.height)
  left_hand(sprite, figure)
  pen.reset_transform()
}

fn right_hand(sprite: Sprite, figure: Figure) {
  fist = vec2(-0.13, 0.24 + 0.008 * figure.stride.abs())
  lantern = fist + vec2(0.012 * figure.stride, -0.145)
  sprite.line([fist, lantern + vec2(0.0, 0.07)], 0.007, iron)
  sprite.lantern(lantern, 0.056, iron)
  sprite.line([fist, fist + vec2(0.07, -0.015)], 0.044, skin)
  sprite.oval(fist, 0.038, 0.028, skin)
  for across in [-0.028, -0.01, 0.008, 0.026] {
    knuckle = fist + vec2(across, -0.004)
    sprite.line([knuckle, knuckle + vec2(-0.003, -0.024)], 0.017, skin)
  }

  cuff = fist + vec2(0.052, -0.006)
  sprite.shape(
    [cuff + vec2(0.012, 0.034), vec2(0.0, 0.245), vec2(0.0, 0.15), cuff - vec2(0.012, 0.034)],
    sleeve,
  )
}

fn left_hand(sprite: Sprite, figure: Figure) {
  up = heading(1.35 - 0.16 * figure.flutter)
  elbow = vec2(0.1, 0.42 * figure.lift - 0.54)
  palm = elbow + up * 0.36
  sprite.line([elbow, palm], 0.062, skin)
  sprite.disc(palm, 0.047, skin)
  for (angle, length) in [
    (0.62, 0.088), (0.28, 0.106), (-0.02, 0.114), (-0.34, 0.106), (-1.15, 0.08),
  ] {
    sprite.line([palm, palm + up.rotate(heading(angle)) * length], 0.023, skin)
  }

  (cuff, across) = (elbow + up * 0.295, up.perpendicular() * 0.047)
  sprite.shape([cuff + across, cuff - across, elbow - across * 1.5, elbow + across * 1.5], sleeve)
}
