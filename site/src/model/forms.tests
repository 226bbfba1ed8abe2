import ../rules/floor { Floor }
import ../rules/room { Seam, Wall }
import ../rules/samples
import ../world/levels { levels }
import ./sheet { Sheet }
import ./surface { Surface }

test "each room's form shuts all of its seams, and tears the paper nowhere" {
  level = levels[each(0..levels.size)]
  expect_whole(level.floor, level.form else panic("it has no form"))
}

fn expect_whole(floor: Floor, form: Form) {
  sheet = Sheet(floor)
  spots = sheet.places.map(place => form.spot_for(place))
  for seam in floor.room.seams {
    for (one, other) in sheet.stitches(seam) {
      expect (spots[one] - spots[other]).length() < 0.000_1
    }
  }

  radius = spots.map(spot => spot.length()).max() else 0.0
  for facet in sheet.facets {
    [a, b, c] = facet.corners
    expect max((spots[a] - spots[b]).length(), (spots[a] - spots[c]).length()) < 0.6 * radius
  }
}

table surface_of(pattern: Pattern) -> Str {
  :cone                           => "a cone"
  :tube                           => "a tube"
  :band or :slanted_band          => "a Möbius strip"
  :ball                           => "a sphere"
  :doughnut                       => "a torus"
  :bottle or :slanted_bottle      => "a Klein bottle"
  :cross_cap or :zipped_cross_cap => "a projective plane"
}

test "however four walls are joined, they have the form of their surface, which shuts their seams" {
  (a, b, c) = each((1, 2, 3), (2, 1, 3), (3, 1, 2))
  one = Seam { first: 0, second: a, is_flipped: each(false, true) }
  other = Seam { first: c, second: b, is_flipped: each(false, true) }
  seams: List<Seam> = each([one], [other], [one, other])
  walls = List.filled_by(4, wall => Wall {
    ..samples.square()[wall],
    is_open: seams.any(seam => seam.touches(wall)),
  })

  room = Room.joined(walls, seams) else panic("refused")
  some(:four_walled(pattern, first_wall)) = Form.for_four_walls(room) else panic("it has no form")
  expect surface_of(pattern) == Surface.made_by(room).name()
  expect_whole(Floor(room), :four_walled(pattern, first_wall))
}

test "a larger room has no such form" {
  expect Form.for_four_walls(levels[each(0, 4, 5, 7, 8)].floor.room) is none
}
