import ./samples { flipped, oblong, plain }

test "each wall leads to its partner, with the same flip both ways" {
  room = Room.joined(oblong(), [plain(0, 2), flipped(3, 1)]) else panic("refused")
  expect room.exit(0) == Exit { partner: 2, is_flipped: false }
  expect room.exit(2) == Exit { partner: 0, is_flipped: false }
  expect room.exit(1) == Exit { partner: 3, is_flipped: true }
  expect room.exit(3) == Exit { partner: 1, is_flipped: true }
}

test "a solid wall leads nowhere" {
  room = Room.joined(oblong(has_open_ends: false), [plain(0, 2)]) else panic("refused")
  expect room.exit(1) is none
}

test "walls of different lengths can't be joined" {
  expect Room.joined(oblong(), [plain(0, 1), plain(2, 3)]) is none
}

test "an open wall can't be left out, joined twice or joined to itself" {
  expect Room.joined(oblong(), [plain(0, 2)]) is none
  expect Room.joined(oblong(), [plain(0, 2), plain(1, 3), flipped(2, 0)]) is none
  expect Room.joined(oblong(), [plain(0, 2), plain(1, 1), plain(3, 3)]) is none
}

test "a seam can't use a solid wall, or one that isn't there" {
  expect Room.joined(oblong(has_open_ends: false), [plain(0, 2), plain(1, 3)]) is none
  expect Room.joined(oblong(), [plain(0, 2), plain(1, 3), plain(4, -1)]) is none
}
