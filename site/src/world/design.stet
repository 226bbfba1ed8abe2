// A new room is one of the nine floors, joined in a way of its own.
import json { Json }
import ../model/forms { Form }
import ../model/surface { Surface }
import ../rules/floor { Floor }
import ../rules/room { Room, Seam, Wall }
import ./level { Level }
import ./levels { levels }

pub const most_walls = 8

// The index of the level whose floor, furniture, light and start are used.
pub type FloorIndex = Int where 0 <= it < 9

pub data Switches {
  is_whitewashed: Bool = false,
  is_barred: Bool = false,
  is_tracked: Bool = false,
}

pub Switches is Json

// It's a Room like any other, so the rules of pairing, mirroring and judging hold in it.
pub type Design {
  pub readonly floor: FloorIndex,
  pub readonly room: Room,
  pub readonly switches: Switches,
}
  claim @room.walls.size <= most_walls
  // Its walls stand just where its floor's do.
  claim @room.walls.size == levels[@floor].floor.room.walls.size
  claim every at, wall in levels[@floor].floor.room.walls {
    @room.walls[at].length == wall.length and @room.walls[at].direction == wall.direction
  }

// A floor's walls, all of them open, since any may be taped.
pub fn walls_to_tape(floor: FloorIndex) -> List<Wall> {
  levels[floor].floor.room.walls.map(wall => Wall { ..wall, is_open: true })
}

// The walls that have no seam are solid. It's none if the seams break a rule.
pub fn Design.joined(floor: FloorIndex, seams: [Seam], switches: Switches) -> Design? {
  claim if result is some(design) {
    design.floor == floor and design.room.seams == seams and design.switches == switches
  }

  var walls = walls_to_tape(floor)
  if walls.size > most_walls { panic("a floor has too many walls for a link") }
  for index, edit wall in walls { wall.is_open = seams.any(seam => seam.touches(index)) }
  Design { floor, room: try Room.joined(walls, seams), switches }
}

// Whether they have the same floor, pairs, flips and switches, however their seams are listed.
pub spec fn Design.is_same_room(self, other: Design) -> Bool {
  @floor == other.floor
    and @switches == other.switches
    and every wall: Int { @room.exit(wall) == other.room.exit(wall) }
}

pub fn Design.level(self) -> Level {
  claim result.floor.room == @room

  Level {
    ..levels[@floor],
    title: "Parts Unknown",
    hint: "Any doorway may lead to any other of its length. Wave, throw paint and watch her lantern, to find out which are joined and which are flipped.",
    epilogue: Surface.made_by(@room).explanation(),
    floor: Floor(@room),
    form: Form.for_four_walls(@room),
    is_tracked: @switches.is_tracked,
    is_whitewashed: @switches.is_whitewashed,
    is_barred: @switches.is_barred,
  }
}

// Every room with at least one seam that this floor allows.
pub fn designs_on(floor: FloorIndex, switches: Switches) -> List<Design> {
  walls = walls_to_tape(floor)
  var joinings: List<List<Seam>> = [[]]
  for first in 0..walls.size {
    for second in first + 1..walls.size {
      seam = Seam { first, second }
      if not seam.fits(walls) { continue }
      for seams in joinings.filter(others => others.all(other => other.is_apart_from(seam))) {
        joinings.push(seams + [seam])
        joinings.push(seams + [Seam { ..seam, is_flipped: true }])
      }
    }
  }

  joinings[1..].map(seams => Design.joined(floor, seams, switches) else panic("those seams fit"))
}
