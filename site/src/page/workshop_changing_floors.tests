// Choosing another floor in the workshop, when her tapes fit it.
import test_tabs { css }
import ../player {
  flips, fold_and_escape, folded_headline, her_place, is_mirrored, link_in, listed_rooms, open_link,
  open_workshop, rows, tape, tape_pairs, walk_ahead,
}

with test_tabs

test "tapes keep their letters and flips on another floor, and folding them solves nothing" {
  set_time_limit(120s)
  tab = open_workshop(2)
  tab.click("Use tape B next")
  tape(tab, "Rose", "Fern")
  tab.click("Flip tape B")
  tape(tab, "Gold", "Plum")
  tab.click("Room 4's floor")
  expect rows(tab) == ["A Gold to Plum Flip", "B Rose to Fern Flip"]
  expect flips(tab, ["A", "B"]) == [false, true]
  expect folded_headline(tab) == "Your tapes make a Klein bottle."
  expect tab.stored(:local, "progress") is none
}

test "another floor puts her at its start with no paint or pick, and the same floor doesn't" {
  set_time_limit(120s)
  tab = open_workshop(2)
  tab.click("Show me on the plan")
  tape(tab, "Rose", "Fern")
  tab.click("Flip tape A")
  walk_ahead(tab, 4.8)
  tab.press("f")
  tab.click("Gold")
  expect is_mirrored(tab) and tab.count(css(".splash, .wall[aria-pressed=true]")) == 2
  tab.click("Room 4's floor")

  // The fourth room is 4.6 m long, so there are 48.7 units to a meter.
  expect her_place(tab) == "translate(24.3 48.7) rotate(-90)" and not is_mirrored(tab)
  expect tab.count(css(".splash, .wall[aria-pressed=true]")) == 0
  walk_ahead(tab, 4.6)
  expect her_place(tab) == "translate(-24.3 48.7) rotate(-90)" and is_mirrored(tab)
  tab.click("Room 4's floor")
  expect her_place(tab) == "translate(-24.3 48.7) rotate(-90)" and is_mirrored(tab)
}

test "a larger floor's other walls are stone, and its other tapes are unused" {
  set_time_limit(120s)
  tab = open_workshop(2)
  tape(tab, "Rose", "Fern")
  tab.click("Flip tape A")
  tape(tab, "Gold", "Plum")
  tab.click("Room 9's floor")
  expect rows(tab)
    == ["A Rose to Fern Flip", "B Gold to Plum Flip", "C Not used yet", "D Not used yet"]
  expect flips(tab, ["A", "B"]) == [true, false]
  expect tab.texts(css(".wall:has(line[stroke='#4a4056'])")) == ["Rust", "Blue", "Teal", "Sand"]
  expect folded_headline(tab) == "Your tapes make a Klein bottle with 1 hole."
  tape(tab, "Rust", "Blue")
  expect rows(tab)[2] == "C Rust to Blue Flip" and not tab.is_checked("Flip tape C")
}

test "whitewashed tapes go by their numbers, and outlast a reload on their new floor" {
  set_time_limit(120s)
  tab = open_workshop(8)
  tape_pairs(tab, [("Rose", "Plum"), ("Gold", "Rust"), ("Fern", "Blue")])
  tab.click("Whitewash")
  tab.click("Room 5's floor")
  tab.reload()
  expect tab.texts(css(".floors [aria-pressed=true]")) == ["5"] and tab.is_checked("Whitewash")
  expect tab.texts(css(".pair")) == ["Wall 1 to Wall 4", "Wall 2 to Wall 5", "Wall 3 to Wall 6"]
  expect folded_headline(tab) == "Your tapes make a torus."
}

test "the link follows the floor, and nothing is added to My rooms" {
  set_time_limit(120s)
  (tab, other) = (open_workshop(2), open_link("/#workshop", browser: "friend"))
  other.click("Room 7's floor")
  for each_tab in [tab, other] {
    tape(each_tab, "Rose", "Gold")
    each_tab.click("Flip tape A")
  }

  tab.click("Copy")
  first_link = tab.copied()
  tab.click("Room 7's floor")
  expect link_in(tab) != first_link

  // In a test, each browser has an origin of its own.
  expect link_in(tab).cut('#').1 == link_in(other).cut('#').1
  tab.click("Room 2's floor")
  expect link_in(tab) == first_link and listed_rooms(tab) == []
}

test "a room that she has played keeps its work, and the same tapes on another floor begin afresh" {
  set_time_limit(120s)
  tab = open_workshop(2)
  tape(tab, "Rose", "Fern")
  tab.click("Play it")
  tab.press("f")
  tape(tab, "Rose", "Fern")
  fold_and_escape(tab)
  tab.click("Build a room")
  tab.click("Room 7's floor")
  tab.click("Play it")
  expect tab.count(css(".ribbon, .splash")) == 0 and tab.is_visible("A new room")
  codes = listed_rooms(tab)
  tab.click("My rooms")
  expect tab.texts(css(".my-rooms li > div")) == [
    "Room 7's floor Not solved 2 doorways · {codes[0]}",
    "Room 2's floor Solved 2 doorways · {codes[1]}",
  ]

  tab.click("Open room {codes[1]}")
  expect rows(tab) == ["A Rose to Fern Flip"] and tab.count(css(".splash")) == 1
  expect tab.is_visible("A new room, solved")
}

test "tape D is still D on a square, where it can be folded, flipped and peeled" {
  set_time_limit(120s)
  tab = open_workshop(9)
  tab.click("Use tape D next")
  tape(tab, "Rose", "Fern")
  tab.click("Room 2's floor")
  expect rows(tab) == ["A Not used yet", "D Rose to Fern Flip"]
  tape(tab, "Gold", "Plum")
  tab.click("Flip tape D")
  tab.reload()
  expect rows(tab) == ["A Gold to Plum Flip", "D Rose to Fern Flip"]
  expect folded_headline(tab) == "Your tapes make a Klein bottle."
  tab.press_in("Peel off tape D", "enter")
  expect rows(tab) == ["A Gold to Plum Flip", "B Not used yet"]

  // Its row has gone, but the keyboard hasn't lost its place.
  expect tab.is_focused(css(".tapes"))
}
