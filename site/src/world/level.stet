// A level is a room, what stands in it, and how much help the player gets.
import ../model/forms { Form }
import ../rules/floor { Floor, Point }
import ../rules/room { Seam }
import ./masonry { Facade, Obstacle, facades_of }

pub type Light = morning | noon | sunset | dusk | night

pub table Furniture                | title: Str       | radius: F64 {
  tree                             | "An orange tree" | 0.26
  lamp                             | "A lamp post"    | 0.12
  urn                              | "A blue urn"     | 0.26
  sign(words: Text, facing: Point) | "A sign"         | 0.3
}

pub data Prop { kind: Furniture, position: Point }

// The colors that open walls are painted, in order.
pub table Wash | title: Str | color: Literal {
  rose         | "Rose"     | "#e58c94"
  gold         | "Gold"     | "#eab95c"
  fern         | "Fern"     | "#72ad7c"
  plum         | "Plum"     | "#a07bb8"
  rust         | "Rust"     | "#dc8156"
  blue         | "Blue"     | "#6ba3d1"
  teal         | "Teal"     | "#45b5b0"
  sand         | "Sand"     | "#c9b48f"
}

pub data Level {
  title: Text,
  hint: Text,
  // What she's told once she has solved it.
  epilogue: Text,
  floor: Floor,
  // Without one, the model of a right answer crumples.
  form: Form?,
  light: Light,
  // She begins here, facing north.
  start: Point,
  props: List<Prop>,
  // Whether the plan shows where she is.
  is_tracked: Bool = false,
  // Whitewashed walls have no colors or names to tell them apart.
  is_whitewashed: Bool = false,
  // Bars in the doorways stop her, but not her paint.
  is_barred: Bool = false,
}

pub fn Level.facades(self) -> List<Facade> { facades_of(@floor) }

pub fn Level.wash(self, wall: Int) -> Wash? {
  if @is_whitewashed or not @floor.room.walls[wall].is_open { none } else { Wash.all[wall] }
}

pub fn Level.color_on_plan(self, wall: Int) -> Literal {
  if @floor.room.walls[wall].is_open { @wash(wall)?.color else "#bdb2a6" } else { "#4a4056" }
}

// A solid wall has a name too, since the workshop can open it.
pub fn Level.wall_name(self, wall: Int) -> Text {
  if @is_whitewashed { "Wall {wall + 1}" } else { Wash.all[wall].title }
}

pub fn Level.seam_name(self, seam: Seam) -> Text {
  "{@wall_name(seam.first)} to {@wall_name(seam.second)}"
}

pub fn Level.obstacles_to_paint(self) -> List<Obstacle> {
  props = @props.map(prop => Obstacle {
    start: prop.position,
    end: prop.position,
    radius: prop.kind.radius,
  })

  props + @facades().flat_map(facade => facade.obstacles())
}

pub fn Level.obstacles_to_walking(self) -> List<Obstacle> {
  if not @is_barred { return @obstacles_to_paint() }
  @obstacles_to_paint()
    + @floor.edges.map(edge => Obstacle { start: edge.start(), end: edge.end() })
}
