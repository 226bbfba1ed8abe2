// Finds the copies of the room that can be seen through its doorways. There's only one room, so to
// look through a doorway is to carry the eye through its seam, and look in from outside.
import ../rules/floor { Floor, Point }
import ../rules/pose { Pose, has_odd_flips }
import ./masonry { Facade, facades_of }

// The widest view has about 140 copies in it in the nine rooms, and 190 in some new ones.
const most_glimpses = 300
const thinnest_span = 0.004

// A wedge of the view. Each side is a slope: how far to the right it lies for each meter ahead.
pub data Span { left: F64, right: F64 }

// The room as it's seen within `span`, by looking out of each wall of `route` in turn.
pub data Glimpse { eye: Pose, span: Span, route: List<Int> }

// The first glimpse is of the room that she's in, and each comes before those that are seen
// through it. Doorways that are further ahead than `reach` are left out.
pub fn glimpses(floor: Floor, eye: Pose, span: Span, reach: F64) -> List<Glimpse> {
  claim result.size > 0 and result[0].is_own_room(eye, span)
  claim every later in 1..result.size {
    any earlier in 0..later { result[later].is_beyond(result[earlier], floor) }
  }

  // Unless the list is full, no doorway that's in view is left without the copy beyond it.
  claim if result.size < most_glimpses {
    every near in result { near.is_followed_in(result, facades_of(floor), reach) }
  }

  // A copy is her mirror image exactly when it lies beyond an odd number of flipped seams.
  claim every seen in result { seen.obeys_flips(floor, eye) }

  facades = facades_of(floor)
  var found: List<Glimpse> = [Glimpse { eye, span, route: [] }], next = 0
  while next < found.size < most_glimpses {
    // Every doorway of the glimpses before `next` has been looked through.
    invariant every done in 0..next { found[done].is_followed_in(found, facades, reach) }
    invariant every later in 1..found.size {
      any earlier in 0..later { found[later].is_beyond(found[earlier], floor) }
    }

    invariant every seen in found { seen.obeys_flips(floor, eye) }

    near = copy found[next]
    next += 1
    for wall, facade in facades {
      invariant every later in 1..found.size {
        any earlier in 0..later { found[later].is_beyond(found[earlier], floor) }
      }

      invariant near.is_followed_in(found, facades[..wall], reach)
      invariant every seen in found { seen.obeys_flips(floor, eye) }

      opening = near.opening_in(facade, reach) else continue
      found.push(Glimpse {
        eye: near.eye.through(floor, wall),
        span: opening,
        route: near.route + [wall],
      })
    }
  }

  found
}

spec fn Glimpse.is_own_room(self, viewer: Pose, view: Span) -> Bool {
  identical(@eye, viewer) and identical(@span, view) and @route.is_empty()
}

// Whether this is what lies through one of `near`'s open walls.
spec fn Glimpse.is_beyond(self, near: Glimpse, floor: Floor) -> Bool {
  wall = @route.last() else return false
  floor.room.exit(wall) is not none
    and @route == near.route + [wall]
    and identical(@eye, near.eye.through(floor, wall))
}

// Whether `found` has a copy beyond each of these walls whose doorway shows in this glimpse.
spec fn Glimpse.is_followed_in(self, found: [Glimpse], facades: [Facade], reach: F64) -> Bool {
  every wall, facade in facades {
    if @opening_in(facade, reach) is not none {
      any far in found { far.route == @route + [wall] }
    }
  }
}

spec fn Glimpse.obeys_flips(self, floor: Floor, viewer: Pose) -> Bool {
  (@eye.is_mirrored != viewer.is_mirrored) == has_odd_flips(floor, @route)
}

// The part of the view that passes out through a wall's doorway.
fn Glimpse.opening_in(self, facade: Facade, reach: F64) -> Span? {
  width = try facade.door_width
  if facade.edge.depth_of(@eye.position) <= 0.0 { return none }
  one = @eye.sees(facade.edge.at(-width / 2.0, 0.0))
  other = @eye.sees(facade.edge.at(width / 2.0, 0.0))
  (from, to) = try @span.trim(one, other)
  if not (0.0 < min(from.y, to.y) < reach) { return none }
  (a, b) = (from.x / from.y, to.x / to.y)
  if (a - b).abs() < thinnest_span { none } else { Span { left: min(a, b), right: max(a, b) } }
}

// The part of a line that's inside the wedge. Its ends are as the eye sees them.
pub fn Span.trim(self, from: Point, to: Point) -> (Point, Point)? {
  (a, b) = try keep_positive(from, to, point => point.x - @left * point.y)
  keep_positive(a, b, point => @right * point.y - point.x)
}

fn keep_positive(from: Point, to: Point, measure: fn(Point) -> F64) -> (Point, Point)? {
  (at_from, at_to) = (measure(from), measure(to))
  if at_from < 0.0 and at_to < 0.0 { return none }
  if at_from >= 0.0 and at_to >= 0.0 { return (from, to) }
  crossing = from.mix(to, at_from / (at_from - at_to))
  if at_from < 0.0 { (crossing, to) } else { (from, crossing) }
}
