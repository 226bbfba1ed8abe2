import test_tabs { css, wait }
import ../player { click_at, enter, her_place, hold, open_room, room_view, tape, walk_ahead }

with test_tabs

// The third room is 5 m long, so there are 44.8 units to a meter. She starts at (-0.4, -1.2).
test "the plan follows her and her paint through a flipped seam" {
  tab = open_room(3)
  expect her_place(tab) == "translate(-17.9 53.8) rotate(-90)"
  expect tab.attribute(css(".you circle"), "cy") == "9"
  hold(tab, "up", 2200ms)
  tab.press("f")
  expect her_place(tab) == "translate(17.9 51.1) rotate(-90)"
  expect tab.attribute(css(".you circle"), "cy") == "-9"
  expect tab.attribute(css(".splash"), "transform") == "translate(17.9 -47.5)"
  expect tab.attribute(css(".landmark:first-child"), "transform") == "translate(49.3 -44.8)"
}

test "from the fourth room on, it shows only where she started" {
  tab = open_room(3)
  expect tab.count(css(".you")) == 1 and tab.count(css(".start")) == 0
  enter(tab, 4)
  expect tab.count(css(".you")) == 0 and tab.count(css(".start")) == 1
}

test "each key moves her the way that it says" {
  set_time_limit(120s)
  (key, transform) = each(
    ("a", "translate(-69.4 53.8) rotate(-90)"),
    ("d", "translate(33.6 53.8) rotate(-90)"),
    ("s", "translate(-17.9 105.3) rotate(-90)"),
    ("left", "translate(-17.9 53.8) rotate(-147)"),
    ("right", "translate(-17.9 53.8) rotate(-33)"),
  )

  tab = open_room(3)
  hold(tab, key, 500ms)
  expect her_place(tab) == transform
}

test "once she's mirrored, a step to her own right goes left on the plan" {
  set_time_limit(120s)
  tab = open_room(3)
  hold(tab, "up", 2200ms)
  hold(tab, "d", 500ms)
  expect her_place(tab) == "translate(-33.6 51.1) rotate(-90)"
}

test "dragging down walks her forward" {
  tab = open_room(3)
  walk_ahead(tab, 1.0)
  expect her_place(tab) == "translate(-17.9 9) rotate(-90)"
}

// That pixel is half a meter to the left for each meter ahead, which is a turn of 27 degrees.
test "a click to her left sends her to her left" {
  tab = open_room(3)
  click_at(tab, room_view(), 265.0, 600.0)
  wait(1s)
  expect her_place(tab)?.ends_with("rotate(-117)") == true
}

test "a ribbon's sides run straight until it's flipped, and then they cross" {
  tab = open_room(3)
  tape(tab, "Rose", "Fern")
  straight = "M 8 112 C 8 22.4 8 -22.4 8 -112 L -8 -112 C -8 -22.4 -8 22.4 -8 112 Z"
  expect tab.attribute(css(".ribbon"), "d") == straight
  tab.click("Flip tape A")
  crossed = "M 8 112 C 8 22.4 -8 -22.4 -8 -112 L 8 -112 C 8 -22.4 -8 22.4 -8 112 Z"
  expect tab.attribute(css(".ribbon"), "d") == crossed
}

test "she stops if the window loses the focus while a key is down" {
  tab = open_room(3)
  tab.key_down("up")
  wait(300ms)
  tab.hide()
  tab.show()
  wait(500ms)
  stopped = her_place(tab)
  wait(500ms)
  expect her_place(tab) == stopped
}

test "a key that's part of one of the browser's shortcuts doesn't move her" {
  tab = open_room(3)
  tab.key_down("ctrl")
  hold(tab, "s", 500ms)
  expect her_place(tab) == "translate(-17.9 53.8) rotate(-90)"
}

test "the wall that she starts out facing is at the top, and the one to her right is on the right" {
  tab = open_room(2)
  expect tab.bounding_box("Fern").y < tab.bounding_box("Rose").y
  expect tab.bounding_box("Gold").x > tab.bounding_box("Plum").x
}

test "paint stays in its own room while she looks into another" {
  tab = open_room(3)
  tab.press("f")
  enter(tab, 2)
  expect tab.count(css(".splash")) == 0
  enter(tab, 3)
  expect tab.count(css(".splash")) == 1
  expect tab.attribute(css(".splash"), "transform") == "translate(-17.9 -44.8)"
}

test "two tabs that throw paint in one room keep each other's" {
  set_time_limit(120s)
  (one, other) = (open_room(1), open_room(1))
  for tab in [one, other, one] { tab.press("f") }
  other.reload()
  expect one.count(css(".splash")) == 3 and other.count(css(".splash")) == 3
}
