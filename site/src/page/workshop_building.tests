// Building a room on one floor: taping it, walking in it, linking to it and playing it.
import test_tabs { css, wait }
import ../player {
  her_place, hold, is_mirrored, link_in, listed_rooms, open_workshop, pixel, prompt_in, rows, tape,
  tape_pairs, walk_ahead,
}

with test_tabs

// The second room is 4.8 m long, so there are 46.7 units to a meter. She starts at (-0.2, -0.5).
const at_start = "translate(-9.3 23.3) rotate(-90)"

test "a bare floor has no doorways and no link, and she can walk through what she tapes" {
  set_time_limit(120s)
  tab = open_workshop(2)
  expect ["Whitewash", "Bars", "Show me on the plan"].all(name => not tab.is_checked(name))
  expect not tab.is_visible("Link to this room") and not tab.is_visible("Copy")
  expect tab.is_disabled("Play it") and tab.is_disabled("Fold the paper model")
  stone = pixel(tab, 200.0, 150.0)
  tape(tab, "Rose", "Fern")
  wait(300ms)
  fern = pixel(tab, 200.0, 150.0)
  expect stone.r >= stone.g and fern.g > fern.r + 20
  tab.click("Flip tape A")
  tab.click("Show me on the plan")
  expect her_place(tab) == at_start and tab.is_visible("Link to this room")
  walk_ahead(tab, 4.8)
  expect her_place(tab) == "translate(9.3 23.3) rotate(-90)" and is_mirrored(tab)

  // Gold is stone, so she stops 0.47 m short of it.
  hold(tab, "a", 1500ms)
  expect her_place(tab) == "translate(90.1 23.3) rotate(-90)"
}

test "any change puts her back at the start, unmirrored and with no paint, and nothing else does" {
  set_time_limit(120s)
  tab = open_workshop(2)
  tab.click("Show me on the plan")
  tape(tab, "Rose", "Fern")
  tab.click("Flip tape A")
  walk_ahead(tab, 4.8)
  tab.press("f")
  for control in ["Room 2's floor", "Gold", "Copy"] { tab.click(control) }
  expect is_mirrored(tab) and tab.count(css(".splash")) == 1
  tab.click(each("Flip tape A", "Peel off tape A", "Plum", "Whitewash", "Bars"))
  expect her_place(tab) == at_start and not is_mirrored(tab) and tab.count(css(".splash")) == 0
}

test "walls of equal length may be taped though they were solid, and unequal ones may not" {
  tab = open_workshop(3)
  tape(tab, "Rose", "Gold")
  expect prompt_in(tab)
    == "Rose is 4.2 m and Gold is 5.0 m. Joined walls have to be the same length."
  tab.press("escape")
  tape(tab, "Gold", "Plum")
  expect rows(tab) == ["A Gold to Plum Flip", "B Not used yet"]
}

test "the same room has the same link, whatever letters or order she taped it in" {
  set_time_limit(120s)
  tab = open_workshop(6)
  tape(tab, "Rose", "Fern")
  tab.click("Flip tape A")
  tape(tab, "Gold", "Plum")
  tab.click("Copy")
  link = tab.copied() else ""
  expect link.ends_with("/#room=tjwpcqgjbwmw")
  for letter in ["A", "B"] { tab.click("Peel off tape {letter}") }
  tape(tab, "Plum", "Gold")
  tape(tab, "Fern", "Rose")
  tab.click("Flip tape B")
  expect link_in(tab) == link
  tab.click("Bars")
  expect link_in(tab) != link
  tab.click("Bars")
  expect link_in(tab) == link and listed_rooms(tab) == []
}

test "she plays her room from no tapes, and the draft is still there afterward" {
  set_time_limit(120s)
  tab = open_workshop(9)
  tape_pairs(tab, [("Rose", "Rust"), ("Gold", "Blue"), ("Fern", "Teal"), ("Plum", "Sand")])
  tab.click("Flip tape A")
  tab.click("Whitewash")
  tab.press("f")
  tab.click("Play it")
  expect tab.address() == "/#room=swhjvkhfbspx" and listed_rooms(tab) == ["swhjvkhfbspx"]
  expect tab.count(css(".ribbon")) == 0 and tab.count(css(".splash")) == 0
  tape(tab, "Wall 1", "Wall 2")
  tab.click("Build a room")
  expect tab.texts(css(".pair"))
    == ["Wall 1 to Wall 5", "Wall 2 to Wall 6", "Wall 3 to Wall 7", "Wall 4 to Wall 8"]
}

test "the line under the plan says that bare walls are stone, but only in the workshop" {
  set_time_limit(120s)
  while_bare = "Pick two walls on the plan to tape them together. Bare walls are solid stone."
  tab = open_workshop(2)
  tape(tab, "Rose", "Fern")
  expect prompt_in(tab) == while_bare
  tape(tab, "Gold", "Plum")
  expect prompt_in(tab)
    == "Every doorway is taped. Switch on Flip for any seam that mirrors things."
  tab.click("Room 6's floor")
  expect prompt_in(tab) == while_bare
  tab.click("Play it")
  expect prompt_in(tab) == "Pick two walls on the plan to tape them together."
}
