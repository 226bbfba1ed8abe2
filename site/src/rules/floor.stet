// Lays a room out on the ground. Distances are in meters, x points east and y points north.
import vectors { vec2 }
import ./room { Room, Wall }

pub type Point = vectors.Vec2<F64>

// The unit vector that's this many radians counterclockwise from east.
pub fn heading(angle: F64) -> Point { vec2(angle.cos(), angle.sin()) }

// The line that a wall stands on. `along` is a unit vector, with the room on its left.
pub data Edge { middle: Point, along: Point, length: F64 }

pub fn Edge.inward(self) -> Point { @along.perpendicular() }

// The point that's `offset` along the wall from its middle, and `depth` into the room.
pub fn Edge.at(self, offset: F64, depth: F64) -> Point {
  @middle + @along * offset + @inward() * depth
}

pub fn Edge.start(self) -> Point { @at(-@length / 2.0, 0.0) }
pub fn Edge.end(self) -> Point { @at(@length / 2.0, 0.0) }

// This is negative for a point that's behind the wall.
pub fn Edge.depth_of(self, point: Point) -> F64 { (point - @middle).dot(@inward()) }

fn Edge.is_beside(self, point: Point) -> Bool {
  (point - @middle).dot(@along).abs() <= @length / 2.0
}

// It has an edge for each of the room's walls, and its center is at the origin.
pub type Floor { pub readonly room: Room, pub readonly edges: List<Edge> }
  claim @edges.size == @room.walls.size

pub fn Floor.new(room: Room) -> Floor {
  claim result.room == room

  Floor { room, edges: edges_of(room.walls) }
}

fn edges_of(walls: [Wall]) -> List<Edge> {
  var edges = List<Edge>(), corner = vec2(0.0, 0.0), total = vec2(0.0, 0.0)
  for wall in walls {
    along = heading(F64(wall.direction).to_radians())
    length = F64(wall.length) / 100.0
    edges.push(Edge { middle: corner + along * (length / 2.0), along, length })
    corner += along * length
    total += corner
  }

  center = total / F64(walls.size)
  edges.map(edge => Edge { ..edge, middle: edge.middle - center })
}

// The wall that a point is directly behind. Two walls may be in line, so its depth isn't enough.
pub fn Floor.wall_in_front_of(self, point: Point) -> Int? {
  @edges.find_where(edge => edge.depth_of(point) < 0.0 and edge.is_beside(point))
}
