// Someone who walks about a room, and through its seams.
import ./floor { Floor, Point }
import ./pose { Pose, has_odd_flips }

// Nobody stands exactly on a seam, since from there its doorway would be seen edge on.
const seam_clearance = 0.000_1

// `route` lists the walls that she has left by.
pub type Visitor { floor: Floor, pub readonly pose: Pose, pub readonly route: List<Int> }
  // An odd number of flipped seams mirrors her, and an even number restores her.
  claim @pose.is_mirrored == has_odd_flips(@floor, @route)
  // She has never left by a solid wall.
  claim every wall in @route { @floor.room.exit(wall) is not none }

pub fn Visitor.new(floor: Floor, position: Point, facing: Point) -> Visitor {
  claim identical(result.floor, floor) and result.route.is_empty()

  Visitor { floor, pose: Pose { position, facing }, route: [] }
}

pub fn Visitor.turn(edit self, angle: F64) {
  claim identical(@floor, old @floor) and @route == old @route

  @pose = @pose.turned(angle)
}

// Moves her to a point nearby, which takes her through a seam if it's behind an open wall.
pub fn Visitor.step_to(edit self, position: Point) {
  claim identical(@floor, old @floor)

  // Her route gains that wall and nothing else, so only its flip can mirror her or restore her.
  claim if @floor.wall_in_front_of(position) is some(wall) and @floor.room.walls[wall].is_open {
    @route == old @route + [wall]
  } else {
    @route == old @route
  }

  @pose.position = position
  if @floor.wall_in_front_of(position) is some(wall) and @floor.room.walls[wall].is_open {
    @pose = @pose.through(@floor, wall)
    @route.push(wall)
  }

  @pose.position = clear_of_seams(@pose.position, @floor)
}

fn clear_of_seams(position: Point, floor: Floor) -> Point {
  edge =
    floor.edges.first_where(edge => edge.depth_of(position) < seam_clearance) else return position
  position + edge.inward() * seam_clearance
}
