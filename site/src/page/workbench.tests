import test_tabs { css, wait }
import ../player {
  enter, her_place, hold, is_mirrored, link_in, listed_rooms, next_paint, open_link, open_room,
  open_workshop, pixel, prompt_in, rows, tape, tape_pairs, walk_ahead,
}

with test_tabs

// The second room is 4.8 m long, so there are 46.7 units to a meter. She starts at (-0.2, -0.5).
const at_start = "translate(-9.3 23.3) rotate(-90)"

test "a bare floor has no doorways and no link, and she can walk through what she tapes" {
  set_time_limit(120s)
  tab = open_workshop(2)
  expect ["Whitewash", "Bars", "Show me on the plan"].all(name => not tab.is_checked(name))
  expect not tab.is_visible("Link to this room") and not tab.is_visible("Copy")
  expect tab.is_disabled("Play it") and tab.is_disabled("Fold the paper model")
  stone = pixel(tab, 200.0, 150.0)
  tape(tab, "Rose", "Fern")
  wait(300ms)
  fern = pixel(tab, 200.0, 150.0)
  expect stone.r >= stone.g and fern.g > fern.r + 20
  tab.click("Flip tape A")
  tab.click("Show me on the plan")
  expect her_place(tab) == at_start and tab.is_visible("Link to this room")
  walk_ahead(tab, 4.8)
  expect her_place(tab) == "translate(9.3 23.3) rotate(-90)" and is_mirrored(tab)

  // Gold is stone, so she stops 0.47 m short of it.
  hold(tab, "a", 1500ms)
  expect her_place(tab) == "translate(90.1 23.3) rotate(-90)"
}

test "any change puts her back at the start, unmirrored and with no paint, and nothing else does" {
  set_time_limit(120s)
  tab = open_workshop(2)
  tab.click("Show me on the plan")
  tape(tab, "Rose", "Fern")
  tab.click("Flip tape A")
  walk_ahead(tab, 4.8)
  tab.press("f")
  for control in ["Room 2's floor", "Gold", "Copy"] { tab.click(control) }
  expect is_mirrored(tab) and tab.count(css(".splash")) == 1
  tab.click(each("Flip tape A", "Peel off tape A", "Plum", "Whitewash", "Bars"))
  expect her_place(tab) == at_start and not is_mirrored(tab) and tab.count(css(".splash")) == 0
}

test "walls of equal length may be taped though they were solid, and unequal ones may not" {
  tab = open_workshop(3)
  tape(tab, "Rose", "Gold")
  expect prompt_in(tab)
    == "Rose is 4.2 m and Gold is 5.0 m. Joined walls have to be the same length."
  tab.press("escape")
  tape(tab, "Gold", "Plum")
  expect rows(tab) == ["A Gold to Plum Flip", "B Not used yet"]
}

test "the same room has the same link, whatever letters or order she taped it in" {
  set_time_limit(120s)
  tab = open_workshop(6)
  tape(tab, "Rose", "Fern")
  tab.click("Flip tape A")
  tape(tab, "Gold", "Plum")
  tab.click("Copy")
  link = tab.copied() else ""
  expect link.ends_with("/#room=tjwpcqgjbwmw")
  for letter in ["A", "B"] { tab.click("Peel off tape {letter}") }
  tape(tab, "Plum", "Gold")
  tape(tab, "Fern", "Rose")
  tab.click("Flip tape B")
  expect link_in(tab) == link
  tab.click("Bars")
  expect link_in(tab) != link
  tab.click("Bars")
  expect link_in(tab) == link and listed_rooms(tab) == []
}

test "she plays her room from no tapes, and the draft is still there afterward" {
  set_time_limit(120s)
  tab = open_workshop(9)
  tape_pairs(tab, [("Rose", "Rust"), ("Gold", "Blue"), ("Fern", "Teal"), ("Plum", "Sand")])
  tab.click("Flip tape A")
  tab.click("Whitewash")
  tab.press("f")
  tab.click("Play it")
  expect tab.address() == "/#room=swhjvkhfbspx" and listed_rooms(tab) == ["swhjvkhfbspx"]
  expect tab.count(css(".ribbon")) == 0 and tab.count(css(".splash")) == 0
  tape(tab, "Wall 1", "Wall 2")
  tab.click("Build a room")
  expect tab.texts(css(".pair"))
    == ["Wall 1 to Wall 5", "Wall 2 to Wall 6", "Wall 3 to Wall 7", "Wall 4 to Wall 8"]
}

test "the draft outlasts a reload, and another floor keeps its tapes and switches" {
  tab = open_workshop(4)
  tape(tab, "Gold", "Plum")
  tab.click("Flip tape A")
  tab.click("Bars")
  tab.reload()
  expect rows(tab) == ["A Gold to Plum Flip", "B Not used yet"] and tab.is_checked("Flip tape A")
  expect tab.texts(css(".floors [aria-pressed=true]")) == ["4"]
  tab.click("Room 2's floor")
  expect rows(tab) == ["A Gold to Plum Flip", "B Not used yet"] and tab.is_checked("Flip tape A")
  expect tab.is_checked("Bars")
}

test "the workshop and a room on the same floor leave each other's work alone" {
  set_time_limit(120s)
  (room, tab) = (open_room(2), open_workshop(2))
  tape(room, "Rose", "Gold")
  tape(tab, "Rose", "Fern")
  for _ in 0..2 { tab.press("f") }
  room.press("f")
  expect tab.count(css(".splash")) == 2
  tab.click("Start over")
  tab.click("Bars")
  enter(tab, 2)
  for each_tab in [room, tab] {
    expect rows(each_tab)[0] == "A Rose to Gold Flip" and each_tab.count(css(".splash")) == 1
  }
}

test "a second tab follows the draft, even off the wall that it had picked" {
  (tab, other) = (open_workshop(9), open_workshop(9))
  tab.click("Use tape D next")
  tab.click("Sand")
  tab.press("f")
  other.click("Room 2's floor")
  expect tab.count(css(".splash")) == 0
  tape(tab, "Rose", "Fern")
  expect rows(other) == ["A Rose to Fern Flip", "B Not used yet"]
}

test "a saved draft that makes no sense leaves a bare floor" {
  tab = open_link("/#workshop")
  tab.store(
    :local,
    "draft",
    each(`{"floor":9}`, `{"tapes":[{"label":"a","seam":{"first":0,"second":1}}]}`),
  )
  expect tab.count(css(".ribbon")) == 0 and tab.count(css(".plan .wall")) == 6
}

test "the line under the plan says that bare walls are stone, but only in the workshop" {
  set_time_limit(120s)
  while_bare = "Pick two walls on the plan to tape them together. Bare walls are solid stone."
  tab = open_workshop(2)
  tape(tab, "Rose", "Fern")
  expect prompt_in(tab) == while_bare
  tape(tab, "Gold", "Plum")
  expect prompt_in(tab)
    == "Every doorway is taped. Switch on Flip for any seam that mirrors things."
  tab.click("Room 6's floor")
  expect prompt_in(tab) == while_bare
  tab.click("Play it")
  expect prompt_in(tab) == "Pick two walls on the plan to tape them together."
}

test "paint in the workshop goes when she enters it again or reloads, and only the draft is saved" {
  set_time_limit(120s)
  tab = open_link("/#workshop")
  tape(tab, "Rose", "Plum")
  for _ in 0..2 { tab.click("Throw paint") }
  expect tab.count(css(".splash")) == 2 and next_paint(tab) == :lime
  tab.click("Build a room")
  expect tab.count(css(".splash")) == 0 and next_paint(tab) == :pink
  expect tab.texts(css(".pair")) == ["Rose to Plum"]
  tab.click("Throw paint")
  tab.reload()
  expect tab.count(css(".splash")) == 0 and next_paint(tab) == :pink
  expect tab.texts(css(".pair")) == ["Rose to Plum"]
  expect ["paint", "tapes", "progress"].all(name => tab.stored(:local, name) is none)
}

test "if the draft is wiped from outside, she starts again on the first floor" {
  set_time_limit(120s)
  tab = open_workshop(9)
  tape(tab, "Teal", "Sand")
  tab.click("Sand")
  tab.press("f")
  tab.store(:local, "draft", none)
  expect tab.count(css(".plan .wall")) == 6
  expect tab.count(css(".ribbon, .splash, .wall[aria-pressed=true]")) == 0
}

test "a pair is tried on the newest draft, even if this tab hasn't heard of its smaller floor" {
  set_time_limit(120s)
  tab = open_workshop(9)
  tab.click("Teal")
  tab.store(:local, "draft", `{"floor":1}`, is_heard: false)
  tab.click("Sand")
  expect rows(tab) == ["A Not used yet", "B Not used yet"]
  expect tab.count(css(".misfit, .wall[aria-pressed=true], .set-aside:not(:empty)")) == 0
  tab.click("Rose")
  expect prompt_in(tab) == "Which wall does Rose lead to?"
}
