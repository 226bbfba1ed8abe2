import json
import test_tabs { css }
import ../player { enter, open_room, prompt_in, rows, tape }

with test_tabs

test "two picks make a tape, which can be peeled off" {
  tab = open_room(1)
  tab.click("Plum")
  expect prompt_in(tab) == "Which wall does Plum lead to?"
  tab.press_in("Rose", "enter")
  expect rows(tab) == ["A Plum to Rose Flip", "B Not used yet", "C Not used yet"]
  expect tab.texts(css(".plan .letter")) == ["A", "A"]
  tab.click("Peel off tape A")
  expect rows(tab) == ["A Not used yet", "B Not used yet", "C Not used yet"]
}

test "walls of different lengths are refused, and the first stays picked" {
  tab = open_room(1)
  tape(tab, "Plum", "Fern")
  expect prompt_in(tab)
    == "Plum is 2.8 m and Fern is 4.0 m. Joined walls have to be the same length."
  tab.click("Rose")
  expect rows(tab)[0] == "A Plum to Rose Flip"
}

test "a pick is dropped by picking it again, by Escape, or by leaving the room" {
  tab = open_room(1)
  tape(tab, "Blue", "Blue")
  tab.click("Fern")
  tab.press("escape")
  tab.click("Blue")
  expect prompt_in(tab) == "Which wall does Blue lead to?"
  enter(tab, 3)
  expect prompt_in(tab) == "Pick two walls on the plan to tape them together."
  expect rows(tab) == ["A Not used yet"] and tab.count(css(".plan .wall")) == 2
}

test "she can choose her own labels, and a new tape replaces those on its walls" {
  tab = open_room(2)
  tab.click("Use tape B next")
  tape(tab, "Rose", "Fern")
  tape(tab, "Gold", "Plum")
  expect rows(tab) == ["A Gold to Plum Flip", "B Rose to Fern Flip"]
  tape(tab, "Rose", "Gold")
  expect rows(tab) == ["A Rose to Gold Flip", "B Not used yet"]
}

test "each room keeps its own tapes and flips" {
  tab = open_room(9)
  tape(tab, "Wall 8", "Wall 2")
  tab.click("Flip tape A")
  enter(tab, 2)
  expect rows(tab) == ["A Not used yet", "B Not used yet"]
  tape(tab, "Rose", "Fern")
  expect not tab.is_checked("Flip tape A")
  enter(tab, 9)
  expect rows(tab)[0] == "A Wall 8 to Wall 2 Flip" and tab.is_checked("Flip tape A")
}

test "tapes and flips outlast a reload" {
  tab = open_room(1)
  tab.click("Use tape C next")
  tape(tab, "Plum", "Rose")
  tab.click("Flip tape C")
  tab.reload()
  expect rows(tab) == ["A Not used yet", "B Not used yet", "C Plum to Rose Flip"]
  expect tab.is_checked("Flip tape C")
}

// The first room has three tapes, and its walls 0 and 1 differ in length.
test "saved tapes that break the room's rules are left off, and the others stay" {
  tab = open_room(1)
  tapes = [("a", 0, 99), ("b", 2, 5), ("c", 0, 1), ("d", 0, 3)].map(
    ((label, first, second)) => json.fill(
      `{"label":?,"seam":{"first":?,"second":?}}`,
      label,
      first,
      second,
    )
  )

  tab.store(:local, "tapes", `{"rooms":[[0,[` + tapes.join(",") + "]]]}")
  expect rows(tab) == ["A Not used yet", "B Fern to Blue Flip", "C Not used yet"]
}

test "she can go on taping when the browser has no room to save" {
  tab = open_room(2)
  tab.set_storage_full(true)
  tape(tab, "Rose", "Fern")
  tape(tab, "Gold", "Plum")
  expect rows(tab) == ["A Rose to Fern Flip", "B Gold to Plum Flip"]
  expect tab.is_visible("Your changes couldn't be saved on this device.")
}

test "a key that's held a moment too long doesn't pick the second wall again" {
  tab = open_room(2)
  tab.press_in("Rose", "space")
  tab.focus("Fern")
  tab.key_down("space")
  tab.key_repeat("space")
  tab.key_up("space")
  tape(tab, "Gold", "Plum")
  expect rows(tab) == ["A Rose to Fern Flip", "B Gold to Plum Flip"]
}

test "taping the same two walls again keeps their flip, in either order and with any letter" {
  tab = open_room(4)
  tape(tab, "Gold", "Plum")
  tab.click("Flip tape A")
  tape(tab, "Plum", "Gold")
  expect rows(tab) == ["A Plum to Gold Flip", "B Not used yet"] and tab.is_checked("Flip tape A")
  tab.click("Use tape B next")
  tape(tab, "Gold", "Plum")
  expect rows(tab) == ["A Not used yet", "B Gold to Plum Flip"] and tab.is_checked("Flip tape B")
  tape(tab, "Gold", "Rose")
  expect rows(tab) == ["A Gold to Rose Flip", "B Not used yet"]
  expect not tab.is_checked("Flip tape A")
}
