import ../rules/floor { heading }
import ../rules/samples { is_close }
import ../world/levels { levels }
import ../world/sight { Span, glimpses }

test "from behind, in front or the side, a mirror image has its right hand on the other side" {
  (facing, right) = each(
    (vec2(0.0, 1.0), vec2(1.0, 0.0)),
    (vec2(0.0, -1.0), vec2(-1.0, 0.0)),
    (vec2(1.0, 0.0), vec2(0.0, -1.0)),
  )

  eye = Pose { position: vec2(0.0, 0.0), facing: vec2(0.0, 1.0) }
  her = Pose { position: vec2(0.0, 3.0), facing, is_mirrored: each(false, true) }
  stance = Stance(eye, her)
  expect is_close(stance.forward, facing)
  expect is_close(stance.right, if her.is_mirrored { -right } else { right })
}

test "a copy is left-handed just beyond an odd number of flips, even if she's mirrored herself" {
  level = levels[each(0..levels.size)]
  her = Pose {
    position: level.start,
    facing: heading(F64(each(0..6))),
    is_mirrored: each(false, true),
  }

  for glimpse in glimpses(level.floor, her, Span { left: -1.15, right: 1.15 }, 30.0)[1..] {
    flips = glimpse.route.count(wall => level.floor.room.exit(wall)?.is_flipped == true)

    // Seen from above, forward is counterclockwise from right, except in a mirror.
    stance = Stance(glimpse.eye, her)
    expect stance.right.cross(stance.forward)
      .is_near(if flips % 2 == 1 { -1.0 } else { 1.0 }, 0.000_001)
  }
}
