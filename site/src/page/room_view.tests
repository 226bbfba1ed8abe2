// What the view shows, read from its pixels.
import test_tabs { BrowserTab, wait }
import vectors { vec2 }
import ../player { hold, is_mirrored, open_room, pixel, room_view, sees_coat }
import ../rules/floor { Point }

with test_tabs

test "the plum wall is straight ahead at the start" {
  color = pixel(open_room(1), 380.0, 175.0)
  expect color.b > color.r > color.g
}

test "a red coat shows down each of the three tunnels" {
  tab = open_room(1)
  for (x, y) in [(82.0, 410.0), (470.0, 378.0), (858.0, 410.0)] {
    color = pixel(tab, x, y)
    expect color.r > 200 and color.g < 110
  }
}

test "the orange tree stands on the left, as it does in the level" {
  color = pixel(open_room(1), 340.0, 505.0)
  expect (color.r, color.g, color.b) == (197, 101, 64)
}

// She stands in Rose and looks along the wall toward Gold. The jamb runs from x = 380 to x = 543.
test "from inside a doorway, the next one doesn't show through the stone" {
  set_time_limit(120s)
  tab = open_room(5)
  for (key, time) in [("a", 800ms), ("s", 300ms), ("right", 800ms)] { hold(tab, key, time) }
  expect pixel(tab, 445.0, 220.0) == pixel(tab, 400.0, 220.0)
  expect pixel(tab, 445.0, 220.0) != pixel(tab, 370.0, 220.0)
}

// A line of lettering in the third room, as she sees it: x is to her right, and y is ahead of her.
// `along` points the way that it's read, and `size` is the height of an em, in meters.
data Line { middle: Point, along: Point, baseline: F64, size: F64 }

fn Line.darkness_at(self, tab: BrowserTab, across: F64, up: F64) -> Int {
  place = @middle + @along * (across * @size)
  scale = 408.7 / place.y
  255 - pixel(tab, 470.0 + place.x * scale, 340.0 + (1.45 - @baseline - up * @size) * scale).g
}

// How many ems a capital's stem is past the middle of its letter. Whatever the font, the stem is
// the one column that's inked at every height.
fn Line.stem_of(self, tab: BrowserTab, letter: F64) -> F64 {
  columns = List.filled_by(19, step => F64(step - 9) / 30.0)
  columns.max_by(
    column => [0.1, 0.22, 0.5].map(up => @darkness_at(tab, letter + column, up)).min() else 0
  ) else panic("there are columns")
}

// Whether each of these letters begins with its stem, as an E, an F or an L does.
fn Line.has_stems_first(self, tab: BrowserTab, letters: [F64]) -> Bool {
  letters.all(letter => @stem_of(tab, letter) < -0.05)
}

// Of the capitals that these tests meet, only an F has nothing low down after its stem.
fn Line.has_f_at(self, tab: BrowserTab, letter: F64) -> Bool {
  is_open = List
    .filled_by(8, step => F64(step + 2) / 30.0)
    .all(column => @darkness_at(tab, letter + column, 0.15) < 100)
  is_open and @has_stems_first(tab, [letter])
}

type Way = forward | backward

// Which ways the name plate over the doorway can be read as FERN. It's `depth` ahead of her.
fn ways_to_read_plate(tab: BrowserTab, depth: F64) -> List<Way> {
  Way.all.filter(way => {
    along = vec2(if way == :forward { 1.0 } else { -1.0 }, 0.0)
    plate = Line { middle: vec2(0.4, depth), along, baseline: 2.826, size: 0.27 }
    plate.has_f_at(tab, -1.245) and plate.has_stems_first(tab, [-0.495])
  })
}

// Each walk is 6 cm longer than the room.
test "one flipped seam turns the lettering backward, and a second restores it" {
  set_time_limit(120s)
  tab = open_room(3)
  expect ways_to_read_plate(tab, 3.48) == [:forward]
  hold(tab, "up", 2200ms)
  expect tab.name_of(room_view()) == "The room, with its signs reading backward"
  expect ways_to_read_plate(tab, 3.42) == [:backward]
  hold(tab, "w", 2200ms)
  expect not is_mirrored(tab)
  expect ways_to_read_plate(tab, 3.36) == [:forward]
}

// In the sign's word LEFT, three letters begin with their stems, and the last has its in the
// middle.
test "before any flip, a sign reads forward" {
  set_time_limit(120s)
  tab = open_room(3)
  word = Line { middle: vec2(1.5, 2.2), along: vec2(0.985, -0.174), baseline: 0.814, size: 0.16 }
  expect word.has_stems_first(tab, [-1.125, -0.375]) and word.has_f_at(tab, 0.375)
  expect word.stem_of(tab, 1.125).abs() < 0.11
}

fn sees_flame(tab: BrowserTab, x: F64, y: F64) -> Bool {
  color = pixel(tab, x, y)
  color.r > 240 and color.g > 215 and color.g > color.b + 30
}

// Her mirror image stands at x = 535, and the copy beyond that one at x = 470.
test "beyond one flip her lantern is in the left hand, and beyond two the right, on every lap" {
  set_time_limit(120s)
  tab = open_room(3)
  for lap in 0..2 {
    if lap > 0 { hold(tab, "up", 2200ms) }
    expect sees_flame(tab, 844.0, 670.0)
    expect sees_flame(tab, 499.0, 398.0) and not sees_flame(tab, 571.0, 398.0)
    expect sees_flame(tab, 486.0, 369.0) and not sees_flame(tab, 453.0, 369.0)
  }
}

test "the view is painted again when the window changes size" {
  tab = open_room(1)
  tab.resize(1080, 800)
  wait(300ms)
  expect sees_coat(tab, 370.0, 370.0)
}

// The splash is 2.2 m ahead. Its image is a room's length further on, and 0.8 m to the right.
test "paint shows on the floor, and again through the doorway" {
  tab = open_room(3)
  places = [(470.0, 610.0), (512.0, 422.0)]
  expect places.all(((x, y)) => pixel(tab, x, y).g > 100)
  if each(true, false) { tab.press("f") } else { tab.click("Throw paint") }
  wait(500ms)
  expect places.all(((x, y)) => pixel(tab, x, y).r > 2 * pixel(tab, x, y).g)
}

test "when she waves, her own sleeve comes up, and so does her mirror image's other arm" {
  tab = open_room(3)
  sleeves = [(105.0, 690.0), (563.0, 350.0)]
  expect not sleeves.any(((x, y)) => sees_coat(tab, x, y))
  if each(true, false) { tab.press("e") } else { tab.click("Wave") }
  wait(600ms)
  expect sleeves.all(((x, y)) => sees_coat(tab, x, y))
  wait(2s)
  expect not sleeves.any(((x, y)) => sees_coat(tab, x, y))
}
