// The nine rooms. In each, wall 0 is in the south, and the rest follow counterclockwise.
import vectors { vec2 }
import ../rules/floor { Floor, heading }
import ../rules/room { Room, Seam, Wall }
import ./level { Furniture, Level, Prop }

pub const levels: List<Level> = [
  Level {
    title: "Three Tunnels",
    hint: "Someone is standing down each tunnel. Try waving. Then work out which walls are joined: follow her through a doorway, and look back to see where you came out.",
    epilogue: "That's the skin of a doughnut. There was only ever one room and one of you, and each tunnel was a different way round to the back of your head.",
    floor: floor_of(
      [open(280, 0), open(400, 77), open(400, 103), open(280, 180), open(400, 257), open(400, 283)],
      [plain(0, 3), plain(1, 4), plain(2, 5)],
    ),
    form: :doughnut,
    light: :sunset,
    start: vec2(0.0, 0.0),
    props: [prop(:tree, -1.0, 3.15), prop(:urn, 1.65, 0.0), sign("YOU ARE HERE", -1.5, -0.3, 290)],
    is_tracked: true,
  },
  Level {
    title: "Round the Corner",
    hint: "This time she's standing sideways. A doorway doesn't have to lead to the wall across from it.",
    epilogue: "A square that's folded corner to corner closes up like a samosa. Puff it full of air, and it's a ball.",
    floor: floor_of(regular(4, 480), [plain(1, 2), plain(3, 0)]),
    form: :ball,
    light: :morning,
    start: vec2(-0.2, -0.5),
    props: [prop(:tree, 1.7, 1.7), prop(:urn, -1.7, -1.7), sign("MIND THE BEND", -1.65, 1.65, 300)],
    is_tracked: true,
  },
  Level {
    title: "The Other Hand",
    hint: "You carry your lantern in your right hand. Which hand is hers in? Read the sign, walk through, and read it again.",
    epilogue: "It has one side and one edge. See how the pale top of the paper runs into its darker underside: one lap mirrors you, and two put you right.",
    floor: floor_of(
      [open(420, 0), solid(500, 90), open(420, 180), solid(500, 270)],
      [flipped(0, 2)],
    ),
    form: :band,
    light: :dusk,
    start: vec2(-0.4, -1.2),
    props: [sign("KEEP LEFT", 1.1, 1.0, 260), prop(:lamp, -1.6, 1.9), prop(:tree, 1.5, -1.8)],
    is_tracked: true,
  },
  Level {
    title: "Half and Half",
    hint: "From here on, the plan won't show where you are. Watch which doorways turn the lettering backward.",
    epilogue: "One seam rolls the floor into a tube, and the flipped one joins its ends the wrong way round. Paper can only do that by passing through itself.",
    floor: floor_of(regular(4, 460), [plain(0, 2), flipped(1, 3)]),
    form: :bottle,
    light: :noon,
    start: vec2(0.5, -1.0),
    props: [
      prop(:urn, 1.65, 1.65), prop(:tree, -1.65, -1.65), sign("LOOK BOTH WAYS", -1.2, 1.2, 305),
    ],
  },
  Level {
    title: "Face to Face",
    hint: "At last she's looking your way. There's another of her who always hides behind a pillar.",
    epilogue: "It's what you get by sewing a patch onto the edge of a Möbius strip. The one behind the pillar was you, half a turn away, so she could never step out.",
    floor: floor_of([0, 0, 90, 180, 180, 270].map(direction => open(380, direction)), [
      plain(0, 1), plain(2, 5), flipped(3, 4),
    ]),
    form: :cross_cap,
    light: :sunset,
    start: vec2(0.0, -1.2),
    props: [prop(:tree, 0.0, 1.35), prop(:urn, -3.25, -1.35), sign("AFTER YOU", 3.1, 1.25, 225)],
  },
  Level {
    title: "Behind Bars",
    hint: "The gates are locked, so you'll have to work it out by looking. Paint still flies between the bars, and the plan shows where it lands.",
    epilogue: "It zips up like a party hat, and the solid wall curls round to become the brim. You worked that out without crossing a single seam.",
    floor: floor_of([solid(380, 0)] + regular(5, 380)[1..], [plain(2, 3), plain(1, 4)]),
    form: :hat,
    light: :morning,
    start: vec2(0.0, -0.7),
    props: [prop(:tree, 0.0, 2.45), prop(:urn, 2.4, 0.8), sign("NO WAY OUT", -1.2, -1.9, 70)],
    is_barred: true,
  },
  Level {
    title: "Whitewash",
    hint: "Someone has painted over the names. Find your way by the tree and the sign, or leave some color of your own.",
    epilogue: "It's the fourth room's surface again, cut open along different lines. Two rooms can be joined quite differently and still make the same shape.",
    floor: floor_of(regular(4, 480), [flipped(0, 1), flipped(2, 3)]),
    form: :twisted_ring,
    light: :noon,
    start: vec2(0.3, -0.9),
    props: [prop(:tree, -1.7, 1.7), sign("WET PAINT", 1.55, 1.45, 245)],
    is_whitewashed: true,
  },
  Level {
    title: "Lights Out",
    hint: "Six doorways and one lamp. Throw paint through a doorway, and find it on the plan.",
    epilogue: "Two plain seams make a handle, and the flipped one adds a Möbius strip. Walther von Dyck showed in 1888 that three Möbius strips come to the same thing.",
    floor: floor_of(regular(6, 320), [plain(1, 3), plain(2, 4), flipped(5, 0)]),
    form: :capped_ring,
    light: :night,
    start: vec2(0.0, -0.6),
    props: [prop(:lamp, 1.3, 2.2), sign("MIND YOUR HEAD", -2.3, 0.0, 0)],
    is_whitewashed: true,
  },
  Level {
    title: "The Orchard",
    hint: "Eight doorways, and a whole orchard made of one tree. You have only your paint, and each other.",
    epilogue: "That's a doughnut with two holes. All eight corners of the room are really one corner, which is why there was room for so many trees.",
    floor: floor_of(regular(8, 280), [plain(1, 3), plain(2, 4), plain(5, 7), plain(6, 0)]),
    form: :pretzel,
    light: :dusk,
    start: vec2(1.0, -2.0),
    props: [prop(:tree, 0.0, 0.0)],
    is_whitewashed: true,
  },
]

// The levels are worked out at build time, so a room that breaks a rule stops the build.
fn floor_of(walls: [Wall], seams: [Seam]) -> Floor {
  Floor(Room.joined(walls, seams) else panic("a level's open walls don't pair up"))
}

fn open(length: Int, direction: Int) -> Wall { Wall { length, direction } }
fn solid(length: Int, direction: Int) -> Wall { Wall { length, direction, is_open: false } }

fn regular(sides: Int, length: Int) -> List<Wall> {
  List.filled_by(sides, side => open(length, side * 360 / sides))
}

fn plain(first: Int, second: Int) -> Seam { Seam { first, second } }
fn flipped(first: Int, second: Int) -> Seam { Seam { first, second, is_flipped: true } }

fn prop(kind: Furniture, x: F64, y: F64) -> Prop { Prop { kind, position: vec2(x, y) } }

fn sign(words: Str, x: F64, y: F64, degrees: Int) -> Prop {
  prop(:sign(words, heading(F64(degrees).to_radians())), x, y)
}
