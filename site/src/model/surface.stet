// Works out which surface a room's floor makes, once its seams are closed.
import ../rules/room { Room }

// Every surface is a sphere with some handles or some cross-caps, and perhaps with holes in it.
pub type Shape = handles(Int) | cross_caps(Int)

pub data Surface { shape: Shape, holes: Int }

pub fn Surface.made_by(room: Room) -> Surface {
  count = room.walls.size

  // Wall n runs from corner n to the next. Corners that the seams bring together share a group.
  var groups = List.filled_by(count, corner => corner)
  for seam in room.seams {
    (start, end) = (seam.second, (seam.second + 1) % count)
    merge(edit groups, seam.first, if seam.is_flipped { start } else { end })
    merge(edit groups, (seam.first + 1) % count, if seam.is_flipped { end } else { start })
  }

  corners = Set.of(groups).size

  // Solid walls that meet end to end are the rim of one hole.
  solid = List.filled_by(count, wall => wall).filter(wall => not room.walls[wall].is_open)
  for wall in solid { merge(edit groups, wall, (wall + 1) % count) }
  holes = Set.of(solid.map(wall => groups[wall])).size

  // This is Euler's count of corners, edges and faces, with a patch over each hole. A sphere's
  // is 2.
  lost = 2 - (corners - (count - room.seams.size) + 1 + holes)
  is_one_sided = room.seams.any(seam => seam.is_flipped)
  Surface { shape: if is_one_sided { :cross_caps(lost) } else { :handles(lost / 2) }, holes }
}

fn merge(edit groups: List<Int>, one: Int, other: Int) {
  (kept, dropped) = (groups[one], groups[other])
  for edit group in groups {
    if group == dropped { group = kept }
  }
}

pub fn Surface.name(self) -> Text {
  match (@shape, @holes) {
    (:handles(0), 1) => "a cone"
    (:handles(0), 2) => "a tube"
    (:cross_caps(1), 1) => "a Möbius strip"
    (shape, 0) => closed_name(shape)
    (shape, holes) => "{closed_name(shape)} with {holes.with_noun("hole", "holes")}"
  }
}

fn closed_name(shape: Shape) -> Text {
  match shape {
    :handles(0) => "a sphere"
    :handles(1) => "a torus"
    :handles(2) => "a double torus"
    :handles(count) => "a sphere with {count} handles"
    :cross_caps(1) => "a projective plane"
    :cross_caps(2) => "a Klein bottle"
    :cross_caps(3) => "Dyck's surface"
    :cross_caps(count) => "a sphere with {count} cross-caps"
  }
}

// One sentence, for someone who has never met the surface.
pub fn Surface.explanation(self) -> Text {
  match (@shape, @holes) {
    (:handles(0), 1) => "The floor zips up like a party hat, and the solid stone is its brim."
    (:handles(0), 2) => "The floor rolls up like a sleeve, with a rim of solid stone at each end."
    (:cross_caps(1), 1) =>
      "It's a band with a half twist, so it has just one side, and one edge of solid stone."
    (shape, 0) => "{closed_explanation(shape)}."
    (shape, holes) => "{closed_explanation(shape)}, and the solid stone is the rim of {holes.with_noun("hole", "holes")} in it."
  }
}

fn closed_explanation(shape: Shape) -> Text {
  match shape {
    :handles(0) => "It's the skin of a ball, on which any loop can shrink to a point"
    :handles(1) => "It's the skin of a doughnut, which you can walk round in two different ways"
    :handles(count) => "It's the skin of {count} doughnuts that have been baked together"
    :cross_caps(1) => "It's a Möbius strip with a patch sewn onto its edge, which makes a cross-cap"
    :cross_caps(2) =>
      "It's a tube whose ends are joined the wrong way round, so that it has no inside or outside"
    :cross_caps(count) =>
      "It's a ball with {count} Möbius strips sewn into it, any of which can mirror you"
  }
}
