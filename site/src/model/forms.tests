import ../world/levels { levels }
import ./sheet { Sheet }

test "each room's form shuts all of its seams, and tears the paper nowhere" {
  level = levels[each(0..levels.size)]
  sheet = Sheet(level.floor)
  spots = sheet.places.map(place => level.form.spot_for(place))
  for seam in level.floor.room.seams {
    for (one, other) in sheet.stitches(seam) {
      expect (spots[one] - spots[other]).length() < 0.000_1
    }
  }

  radius = spots.map(spot => spot.length()).max() else 0.0
  for facet in sheet.facets {
    [a, b, c] = facet.corners
    expect max((spots[a] - spots[b]).length(), (spots[a] - spots[c]).length()) < 0.6 * radius
  }
}
