// The paint that she has thrown. She has one splash of each color, so a color always means one
// place, on the floor and on the plan.
import math { tau }
import ../rules/floor { Point, heading }

const splash_radius = 0.3
const spreading_seconds = 0.25

pub table Pigment | title: Str | color: Literal {
  pink            | "Pink"     | "#f0268c"
  cyan            | "Cyan"     | "#00b4d8"
  lime            | "Lime"     | "#7ac70c"
  violet          | "Violet"   | "#7b3ff2"
  orange          | "Orange"   | "#ff7b00"
}

// `spread` grows from 0 to 1 as it lands.
pub data Splash { key pigment: Pigment, position: Point, spread: F64 = 0.0 }

pub type Paint { pub readonly splashes: List<Splash>, pub readonly next: Pigment }
  claim every later in 0..@splashes.size {
    every earlier in 0..later { @splashes[earlier].pigment != @splashes[later].pigment }
  }

pub fn Paint.new() -> Paint { Paint { splashes: [], next: :pink } }

// Puts back splashes that were saved, the oldest first. They have finished spreading.
pub fn Paint.restored(splashes: [Splash]) -> Paint {
  var paint = Paint()
  for splash in splashes {
    paint.next = splash.pigment
    paint.spill(splash.position)
  }

  paint.advance(spreading_seconds)
  paint
}

// Once every color has been used, the oldest splash dries up to make room.
pub fn Paint.spill(edit self, position: Point) {
  spec kept = (old @splashes).filter(splash => splash.pigment != old @next)
  claim identical(@splashes, kept + [Splash { pigment: old @next, position }])
  claim Int(@next) == (Int(old @next) + 1) % 5

  pigment = @next
  @splashes.retain(splash => splash.pigment != pigment)
  @splashes.push(Splash { pigment, position })
  @next = Pigment.all[(Int(pigment) + 1) % Pigment.all.size]
}

pub fn Paint.advance(edit self, seconds: F64) {
  // Time only spreads the splashes, and never moves one or takes one away.
  claim @next == old @next and @splashes.size == (old @splashes).size
  claim every at, splash in old @splashes {
    @splashes[at].pigment == splash.pigment and identical(@splashes[at].position, splash.position)
  }

  for edit splash in @splashes {
    splash.spread = min(splash.spread + seconds / spreading_seconds, 1.0)
  }
}

// A lopsided blot, which is a different shape for each color.
pub fn Splash.outline(self) -> List<Point> {
  twist = F64(Int(@pigment)) * 2.4
  List.filled_by(64, step => {
    angle = tau * F64(step) / 64.0
    lobes = 0.16 * (7.0 * angle + twist).sin() + 0.1 * (4.0 * angle - twist).sin()
    @position + heading(angle) * (splash_radius * @spread.sqrt() * (0.85 + lobes))
  })
}
