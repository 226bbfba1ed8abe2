// Rooms and seams that several files of tests share.
import ./floor { Point }
import ./room { Room, Seam, Wall }

// Walls 0 and 2 are long, and walls 1 and 3 are short.
pub fn oblong(has_open_ends: Bool = true) -> List<Wall> {
  [
    Wall { length: 600, direction: 0 },
    Wall { length: 400, direction: 90, is_open: has_open_ends },
    Wall { length: 600, direction: 180 },
    Wall { length: 400, direction: 270, is_open: has_open_ends },
  ]
}

pub fn plain(first: Int, second: Int) -> Seam { Seam { first, second } }
pub fn flipped(first: Int, second: Int) -> Seam { Seam { first, second, is_flipped: true } }

// The walls are the south, east, north and west ones, in that order.
pub fn square() -> List<Wall> {
  [0, 90, 180, 270].map(direction => Wall { length: 400, direction })
}

pub fn square_room(seams: [Seam]) -> Room {
  Room.joined(square(), seams) else panic("those seams don't make a room")
}

pub fn klein_bottle() -> Room { square_room([plain(0, 2), flipped(1, 3)]) }

pub fn is_close(one: Point, other: Point) -> Bool { (one - other).length() < 0.000_001 }
