// What crossing a seam does. Walking, looking and throwing paint all cross by `Pose.through`.
import vectors { vec2 }
import ./floor { Edge, Floor, Point, heading }

// Where someone stands, and the unit vector that she faces along.
pub data Pose { position: Point, facing: Point, is_mirrored: Bool = false }

// The direction of her own right hand, which on the plan is to her left while she's mirrored.
pub fn Pose.right(self) -> Point {
  if @is_mirrored { @facing.perpendicular() } else { -@facing.perpendicular() }
}

// Where a point of the room seems to her to be: x is to her right, and y is ahead of her.
pub fn Pose.sees(self, point: Point) -> Point {
  offset = point - @position
  vec2(offset.dot(@right()), offset.dot(@facing))
}

// Turns her toward her own right by an angle in radians.
pub fn Pose.turned(self, angle: F64) -> Pose {
  claim result.is_mirrored == @is_mirrored

  facing = @facing.rotate(heading(if @is_mirrored { angle } else { -angle }))
  Pose { ..self, facing: facing.normalize_or_zero() }
}

// The same pose, as it's measured from the other side of a wall's seam. Someone just behind the
// wall ends up just in front of its partner. A solid wall has no other side, and changes nothing.
pub fn Pose.through(self, floor: Floor, wall: Int) -> Pose {
  claim (result.is_mirrored != @is_mirrored) == is_flipped(floor, wall)

  exit = floor.room.exit(wall) else return self
  (from, to) = (floor.edges[wall], floor.edges[exit.partner])
  Pose {
    position: to.middle + carry(@position - from.middle, from, to, exit.is_flipped),
    facing: carry(@facing, from, to, exit.is_flipped),
    is_mirrored: @is_mirrored != exit.is_flipped,
  }
}

// Every wall runs counterclockwise, so two that meet back to back run opposite ways, unless one of
// them has been flipped.
fn carry(vector: Point, from: Edge, to: Edge, is_flipped: Bool) -> Point {
  along = if is_flipped { to.along } else { -to.along }
  along * vector.dot(from.along) - to.inward() * vector.dot(from.inward())
}

pub spec fn is_flipped(floor: Floor, wall: Int) -> Bool {
  floor.room.seams.any(seam => seam.touches(wall) and seam.is_flipped)
}

// Whether someone who leaves by each of these walls in turn crosses an odd number of flipped seams.
pub spec fn has_odd_flips(floor: Floor, route: [Int]) -> Bool {
  route.count(wall => is_flipped(floor, wall)) % 2 == 1
}
