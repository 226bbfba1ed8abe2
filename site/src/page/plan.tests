// What the plan shows.
import test_tabs { css }
import ../player { enter, her_place, hold, open_room, tape }

with test_tabs

// The third room is 5 m long, so there are 44.8 units to a meter. She starts at (-0.4, -1.2).
test "the plan follows her and her paint through a flipped seam" {
  tab = open_room(3)
  expect her_place(tab) == "translate(-17.9 53.8) rotate(-90)"
  expect tab.attribute(css(".you circle"), "cy") == "9"
  hold(tab, "up", 2200ms)
  tab.press("f")
  expect her_place(tab) == "translate(17.9 51.1) rotate(-90)"
  expect tab.attribute(css(".you circle"), "cy") == "-9"
  expect tab.attribute(css(".splash"), "transform") == "translate(17.9 -47.5)"
  expect tab.attribute(css(".landmark:first-child"), "transform") == "translate(49.3 -44.8)"
}

test "from the fourth room on, it shows only where she started" {
  tab = open_room(3)
  expect tab.count(css(".you")) == 1 and tab.count(css(".start")) == 0
  enter(tab, 4)
  expect tab.count(css(".you")) == 0 and tab.count(css(".start")) == 1
}

test "a ribbon's sides run straight until it's flipped, and then they cross" {
  tab = open_room(3)
  tape(tab, "Rose", "Fern")
  straight = "M 8 112 C 8 22.4 8 -22.4 8 -112 L -8 -112 C -8 -22.4 -8 22.4 -8 112 Z"
  expect tab.attribute(css(".ribbon"), "d") == straight
  tab.click("Flip tape A")
  crossed = "M 8 112 C 8 22.4 -8 -22.4 -8 -112 L 8 -112 C 8 -22.4 -8 22.4 -8 112 Z"
  expect tab.attribute(css(".ribbon"), "d") == crossed
}

test "the wall that she starts out facing is at the top, and the one to her right is on the right" {
  tab = open_room(2)
  expect tab.bounding_box("Fern").y < tab.bounding_box("Rose").y
  expect tab.bounding_box("Gold").x > tab.bounding_box("Plum").x
}
