// How the paper model folds and turns, and what shows on it.
import math { tau }
import test_tabs { BrowserTab, TestColor, css, wait }
import ../draw/polygon { Spot }
import ../player { drag, fold_at_once, open_link, open_room, open_wrong_model, tape }
import ../rules/answer { Label, Tape }
import ../rules/floor { Point, heading }
import ../rules/room { Seam }
import ../rules/samples { flipped, plain }
import ../world/design { Switches, design }
import ../world/levels { levels }
import ../world/room_code { code_for }

// The fourth room's own seams are plain(0, 2) and flipped(1, 3).
test "the model shuts her own seams in her own order, whether or not they're the room's" {
  seams =
    each([flipped(3, 1), plain(0, 2)], [plain(1, 3), plain(0, 2)], [plain(0, 1), flipped(2, 3)])
  level = levels[3]
  var answer = Answer(level.floor.room.walls)
  expect answer.stick(Tape { label: :b, seam: seams[0] })
  expect answer.stick(Tape { label: :a, seam: seams[1] })
  var folding = folding_for(level, answer)
  for progress in 0..=2 {
    spots = folding.shape_at(F64(progress))
    for index, seam in seams {
      stitches = Sheet(level.floor).stitches(seam)
      is_shut = stitches.all(((one, other)) => (spots[one] - spots[other]).length() < 0.1)
      expect is_shut == (index < progress)
    }
  }
}

// Where the points of the folded paper are in space, if the seams are taped as A, B and so on.
fn folded_shape(level: Level, seams: [Seam]) -> List<Spot> {
  var folding = Folding(Sheet(level.floor), seams, none)
  folding.shape_at(F64(seams.size))
}

// Points all along a seam, on the model's canvas.
fn line_of(tab: BrowserTab, level: Level, shape: [Spot], seam: Seam, tilt: Tilt) -> List<Point> {
  canvas = tab.bounding_box(css("#model"))
  projection = Projection(vec2(canvas.width, canvas.height), shape, tilt)
  rim = projection.line(Sheet(level.floor).rim(seam.first))
  List.filled_by(2 * rim.size - 1, step => rim[step / 2].mix(rim[(step + 1) / 2], 0.5))
}

fn has_color(tab: BrowserTab, point: Point, hex: Str) -> Bool {
  (found, wanted) = (tab.color_at(css("#model"), point.x, point.y), Color(hex))
  Color { red: F64(found.r), green: F64(found.g), blue: F64(found.b) } == wanted
}

// Whether there's a disc of the label's color here, with white ink across its middle.
fn has_letter(tab: BrowserTab, middle: Point, label: Label) -> Bool {
  ring = List.filled_by(8, step => middle + heading(tau * F64(step) / 8.0) * 13.0)
  ring.all(point => has_color(tab, point, label.color))
    and List
      .filled_by(17, step => middle + vec2(F64(step - 8), 3.0))
      .any(point => tab.color_at(css("#model"), point.x, point.y).g > 230)
}

// The rest of the line may be under a letter, or under another wrong seam.
fn expect_shown(tab: BrowserTab, line: [Point], label: Label) {
  expect line.any(point => has_letter(tab, point, label))
  expect 2 * line.count(point => has_color(tab, point, label.color)) > line.size
}

test "a wrong seam that folds away inside the paper still shows its letter and its line"
    with test_tabs {
  set_time_limit(120s)
  tab = open_room(4)
  tab.set_reduced_motion(true)
  tape(tab, "Rose", "Fern")
  tape(tab, "Gold", "Plum")
  fold_at_once(tab)
  shape = folded_shape(levels[3], [plain(0, 2), plain(1, 3)])
  expect_shown(tab, line_of(tab, levels[3], shape, plain(1, 3), Tilt {}), :b)
}

// These rooms have one, two, three and four seams. The drags take the model right round both ways.
test "however the model is turned, every wrong seam shows its letter and its line" with test_tabs {
  set_time_limit(240s)
  number = each(3, 7, 5, 9)
  (tab, level) = (open_wrong_model(number), levels[number - 1])
  seams = level.floor.room.seams.map(seam => Seam { ..seam, is_flipped: not seam.is_flipped })
  shape = folded_shape(level, seams)
  var tilt = Tilt {}
  for _ in 0..7 {
    for index, seam in seams {
      expect_shown(tab, line_of(tab, level, shape, seam, tilt), Label.all[index])
    }

    drag(tab, css("#model"), (100.0, 100.0), (270.0, 200.0))
    tilt = Tilt { turn: tilt.turn + 1.7, elevation: tilt.elevation + 1.0 }
    wait(200ms)
  }
}

// Of twelve points just inside the edge of a letter's disc, how many have the tape's color.
fn points_of_disc(tab: BrowserTab, middle: Point, label: Label) -> Int {
  List
    .filled_by(12, step => middle + heading(tau * F64(step) / 12.0) * 13.0)
    .count(point => has_color(tab, point, label.color))
}

// A tape that runs through a hidden letter's place accounts for up to four of those points.
test "however the fourth room's bottle is turned, a letter is whole or isn't there" with test_tabs {
  set_time_limit(240s)
  (tab, level) = (open_room(4), levels[3])
  tab.set_reduced_motion(true)
  tape(tab, "Rose", "Fern")
  tape(tab, "Gold", "Plum")
  tab.click("Flip tape B")
  fold_at_once(tab)
  var folding = Folding(Sheet(level.floor), level.floor.room.seams, level.form)
  shape = folding.shape_at(2.0)
  var tilt = Tilt {}, counts = List<Int>()
  for _ in 0..12 {
    for index, seam in level.floor.room.seams {
      line = line_of(tab, level, shape, seam, tilt)
      counts.push(points_of_disc(tab, line[line.size / 2], Label.all[index]))
    }

    drag(tab, css("#model"), (100.0, 100.0), (152.0, 100.0))
    tilt.turn += 0.52
    wait(200ms)
  }

  expect counts.filter(count => 4 < count < 12) == []
  expect counts.has(12) and counts.has(0)
}

test "a new octagon's right answer crumples, with every seam's line and letter on top"
    with test_tabs {
  set_time_limit(240s)
  seams = [flipped(0, 4), plain(1, 5), plain(2, 6), plain(3, 7)]
  made = design(8, seams, Switches { is_whitewashed: true })
  tab = open_link("/#room={code_for(made)}")
  tab.set_reduced_motion(true)
  for wall in 1..=4 { tape(tab, "Wall {wall}", "Wall {wall + 4}") }
  tab.click("Flip tape A")
  fold_at_once(tab)
  expect tab.is_visible("You've been walking on a sphere with 4 cross-caps.")
  shape = folded_shape(made.level(), seams)
  for index, seam in seams {
    line = line_of(tab, made.level(), shape, seam, Tilt {})
    expect line.any(point => has_letter(tab, point, Label.all[index]))
    expect 3 * line.count(point => has_color(tab, point, Label.all[index].color)) > line.size
  }
}

test "unfolded again, a wrong seam has its letter on both of its walls" with test_tabs {
  set_time_limit(120s)
  tab = open_wrong_model(3)
  tab.type("Folding", "0")
  wait(200ms)
  var folding = Folding(Sheet(levels[2].floor), [plain(0, 2)], none)
  for seam in [plain(0, 2), plain(2, 0)] {
    line = line_of(tab, levels[2], folding.shape_at(0.0), seam, Tilt {})
    expect has_letter(tab, line[line.size / 2], :a)
  }
}

// The third room's model, lying flat and still.
fn open_flat_model() -> BrowserTab {
  tab = open_room(3)
  tab.set_reduced_motion(true)
  tape(tab, "Rose", "Fern")
  tab.click("Fold the paper model")

  // Setting the slider to where it already is wouldn't stop the folding.
  wait(300ms)
  tab.type("Folding", "0")
  wait(200ms)
  tab
}

test "a drag turns the model on its stand" with test_tabs {
  set_time_limit(120s)
  tab = open_flat_model()

  // This is half a turn, which brings the pink south wall to the top.
  drag(tab, css("#model"), (150.0, 300.0), (464.0, 300.0))
  wait(200ms)
  (top, bottom) =
    (tab.color_at(css("#model"), 328.0, 242.0), tab.color_at(css("#model"), 328.0, 476.0))
  expect top.r > top.g and bottom.g > bottom.r
}

test "the keyboard can turn the model over, to see its underside" with test_tabs {
  set_time_limit(120s)
  tab = open_flat_model()
  top = tab.color_at(css("#model"), 328.0, 476.0)

  // The model comes just before the slider.
  tab.press_in("Folding", "shift+tab")
  for _ in 0..8 { tab.press("up") }
  wait(200ms)
  underside = tab.color_at(css("#model"), 328.0, 242.0)
  expect underside.r > underside.g and underside.g < top.g - 30
}

fn model_colors(tab: BrowserTab) -> List<TestColor> {
  wait(200ms)
  [186.0, 328.0, 470.0].flat_map(x => [242.0, 476.0].map(y => tab.color_at(css("#model"), x, y)))
}

test "whichever way a drag turns the model, an arrow key turns it back" with test_tabs {
  set_time_limit(120s)
  tab = open_flat_model()
  at_first = model_colors(tab)
  for (key, x, y) in [
    ("left", 400.0, 300.0), ("right", 200.0, 300.0), ("up", 300.0, 400.0), ("down", 300.0, 200.0),
  ] {
    drag(tab, css("#model"), (300.0, 300.0), (x, y))
    expect model_colors(tab) != at_first
    tab.press_in("Folding", "shift+tab")
    for _ in 0..4 { tab.press(key) }
    expect model_colors(tab) == at_first
  }
}
