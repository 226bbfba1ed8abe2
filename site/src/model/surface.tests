import ../rules/samples { flipped, oblong, plain, square_room }
import ../world/levels { levels }

test "a square makes the surfaces that the textbooks give" {
  (seams, name) = each(
    ([plain(0, 2), plain(1, 3)], "a torus"),
    ([plain(0, 2), flipped(1, 3)], "a Klein bottle"),
    ([flipped(0, 2), flipped(1, 3)], "a projective plane"),
    ([plain(0, 1), plain(2, 3)], "a sphere"),
    ([plain(0, 1), flipped(2, 3)], "a projective plane"),
    ([flipped(0, 1), flipped(2, 3)], "a Klein bottle"),
  )

  expect Surface.made_by(square_room(seams)).name() == name
}

test "a corridor makes a tube, or with a flip a Möbius strip" {
  (seam, name) = each((plain(0, 2), "a tube"), (flipped(0, 2), "a Möbius strip"))
  room = Room.joined(oblong(has_open_ends: false), [seam]) else panic("refused")
  expect Surface.made_by(room).name() == name
}

test "the nine rooms make these surfaces" {
  expect levels.map(level => Surface.made_by(level.floor.room).name()) == [
    "a torus", "a sphere", "a Möbius strip", "a Klein bottle", "a projective plane",
    "a cone", "a Klein bottle", "Dyck's surface", "a double torus",
  ]
}

test "a solid wall leaves a hole" {
  room = Room.joined(levels[5].floor.room.walls, [plain(1, 3), flipped(2, 4)]) else panic("refused")
  expect Surface.made_by(room).name() == "a Klein bottle with 1 hole"
}

test "a surface is explained in one sentence, which counts its parts" {
  expect Surface { shape: :cross_caps(4), holes: 0 }.explanation()
    == "It's a ball with 4 Möbius strips sewn into it, any of which can mirror you."
  expect Surface { shape: :handles(0), holes: 3 }.explanation()
    == "It's the skin of a ball, on which any loop can shrink to a point, and the solid stone is the rim of 3 holes in it."
  shape = each(Shape.handles(each(0..=2)), Shape.cross_caps(each(1..=4)))
  sentence = Surface { shape, holes: each(0..=3) }.explanation()
  expect sentence.find('.') == sentence.size - 1
}
