// A room is a ring of walls, and the seams that join its open walls in pairs.
import json { Json }

// A wall's length is a whole number of centimeters, so that two can be compared exactly. Its
// direction is in degrees counterclockwise from east, and the room lies on its left.
pub data Wall { length: Int, direction: Int, is_open: Bool = true }

// Whoever walks into one of these two walls comes out of the other, and is mirrored if the seam is
// flipped. Any turn follows from where the walls stand, so it needs no field.
pub data Seam { first: Int, second: Int, is_flipped: Bool = false }
pub Seam is Json

// A seam, as it's seen from one of its walls.
pub data Exit { partner: Int, is_flipped: Bool }

pub fn Seam.touches(self, wall: Int) -> Bool { @first == wall or @second == wall }

pub fn Seam.is_apart_from(self, other: Seam) -> Bool {
  not other.touches(@first) and not other.touches(@second)
}

// Whether this seam leads out of `wall` in that way. It doesn't matter which wall it lists first.
pub fn Seam.leads(self, wall: Int, exit: Exit) -> Bool {
  is_forward = @first == wall and @second == exit.partner
  is_backward = @second == wall and @first == exit.partner
  (is_forward or is_backward) and @is_flipped == exit.is_flipped
}

// Whether the seam joins two different open walls of equal length.
pub fn Seam.fits(self, walls: [Wall]) -> Bool {
  // The claims of rooms and answers rest on this, and would all hold if it refused every seam.
  spec are_open = every wall in [@first, @second] { 0 <= wall < walls.size and walls[wall].is_open }
  claim result == (are_open and @first != @second and walls[@first].length == walls[@second].length)

  first = walls.get(@first) else return false
  second = walls.get(@second) else return false
  @first != @second and first.is_open and second.is_open and first.length == second.length
}

pub type Room { pub readonly walls: List<Wall>, pub readonly seams: List<Seam> }
  claim every seam in @seams { seam.fits(@walls) }
  claim are_apart(@seams)
  claim covers(@seams, @walls)

// Whether no wall is in two seams.
pub fn are_apart(seams: [Seam]) -> Bool {
  every later in 0..seams.size {
    every earlier in 0..later { seams[earlier].is_apart_from(seams[later]) }
  }
}

// Whether every open wall is in a seam.
pub fn covers(seams: [Seam], walls: [Wall]) -> Bool {
  every wall in 0..walls.size {
    not walls[wall].is_open or seams.any(seam => seam.touches(wall))
  }
}

// This is the only way to make a room, and gives none if the seams break a rule.
pub fn Room.joined(walls: [Wall], seams: [Seam]) -> Room? {
  spec all_fit = every seam in seams { seam.fits(walls) }
  claim (result is not none) == (all_fit and are_apart(seams) and covers(seams, walls))
  claim if result is some(room) { room.walls == walls and room.seams == seams }

  if not seams.all(seam => seam.fits(walls)) { return none }
  if not are_apart(seams) or not covers(seams, walls) { return none }
  Room { walls, seams }
}

// Where a wall leads, or none if it's solid.
pub fn Room.exit(self, wall: Int) -> Exit? {
  claim (result is not none) == (0 <= wall < @walls.size and @walls[wall].is_open)
  claim every exit: Exit {
    (result == exit) == @seams.any(seam => seam.leads(wall, exit))
  }

  seam = try @seams.first_where(seam => seam.touches(wall))
  partner = if seam.first == wall { seam.second } else { seam.first }
  Exit { partner, is_flipped: seam.is_flipped }
}

// Every open wall pairs with exactly one other of equal length, and that one leads back to it.
pub proof fn open_walls_pair_up(room: Room, wall: Int) {
  require 0 <= wall < room.walls.size and room.walls[wall].is_open
  claim room.exit(wall) is some(exit)
    and exit.partner != wall
    and room.walls.get(exit.partner)?.length == room.walls[wall].length
    and room.exit(exit.partner) == Exit { partner: wall, is_flipped: exit.is_flipped }
}

// No two doorways let out at the same wall.
pub proof fn no_wall_is_shared(room: Room, one: Int, other: Int) {
  require one != other and room.exit(one) is not none
  claim room.exit(one)?.partner != room.exit(other)?.partner
}
