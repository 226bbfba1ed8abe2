// What the browser keeps of the workshop, and how its tabs share the draft.
import test_tabs { css }
import ../player { enter, next_paint, open_link, open_room, open_workshop, prompt_in, rows, tape }

with test_tabs

test "the draft outlasts a reload, and another floor keeps its tapes and switches" {
  tab = open_workshop(4)
  tape(tab, "Gold", "Plum")
  tab.click("Flip tape A")
  tab.click("Bars")
  tab.reload()
  expect rows(tab) == ["A Gold to Plum Flip", "B Not used yet"] and tab.is_checked("Flip tape A")
  expect tab.texts(css(".floors [aria-pressed=true]")) == ["4"]
  tab.click("Room 2's floor")
  expect rows(tab) == ["A Gold to Plum Flip", "B Not used yet"] and tab.is_checked("Flip tape A")
  expect tab.is_checked("Bars")
}

test "paint in the workshop goes when she enters it again or reloads, and only the draft is saved" {
  set_time_limit(120s)
  tab = open_link("/#workshop")
  tape(tab, "Rose", "Plum")
  for _ in 0..2 { tab.click("Throw paint") }
  expect tab.count(css(".splash")) == 2 and next_paint(tab) == :lime
  tab.click("Build a room")
  expect tab.count(css(".splash")) == 0 and next_paint(tab) == :pink
  expect tab.texts(css(".pair")) == ["Rose to Plum"]
  tab.click("Throw paint")
  tab.reload()
  expect tab.count(css(".splash")) == 0 and next_paint(tab) == :pink
  expect tab.texts(css(".pair")) == ["Rose to Plum"]
  expect ["paint", "tapes", "progress"].all(name => tab.stored(:local, name) is none)
}

test "the workshop and a room on the same floor leave each other's work alone" {
  set_time_limit(120s)
  (room, tab) = (open_room(2), open_workshop(2))
  tape(room, "Rose", "Gold")
  tape(tab, "Rose", "Fern")
  for _ in 0..2 { tab.press("f") }
  room.press("f")
  expect tab.count(css(".splash")) == 2
  tab.click("Start over")
  tab.click("Bars")
  enter(tab, 2)
  for each_tab in [room, tab] {
    expect rows(each_tab)[0] == "A Rose to Gold Flip" and each_tab.count(css(".splash")) == 1
  }
}

test "a draft that was saved before tapes could change floors opens as it did" {
  tab = open_link("/#workshop")
  tab.store(
    :local,
    "draft",
    `{"floor":7,"tapes":[{"label":"c","seam":{"first":5,"second":0,"is_flipped":true}}],"switches":{"is_whitewashed":false,"is_barred":true,"is_tracked":false}}`,
  )
  tab.reload()
  expect rows(tab) == ["A Not used yet", "B Not used yet", "C Blue to Rose Flip"]
  expect tab.is_checked("Flip tape C") and tab.is_checked("Bars")
  expect tab.texts(css(".floors [aria-pressed=true]")) == ["8"]
}

test "a saved draft that makes no sense leaves a bare floor" {
  tab = open_link("/#workshop")
  tab.store(
    :local,
    "draft",
    each(`{"floor":9}`, `{"tapes":[{"label":"a","seam":{"first":0,"second":1}}]}`),
  )
  expect tab.count(css(".ribbon")) == 0 and tab.count(css(".plan .wall")) == 6
}

test "a second tab follows the draft, even off the wall that it had picked" {
  (tab, other) = (open_workshop(9), open_workshop(9))
  tab.click("Use tape D next")
  tab.click("Sand")
  tab.press("f")
  other.click("Room 2's floor")
  expect tab.count(css(".splash")) == 0
  tape(tab, "Rose", "Fern")
  expect rows(other) == ["A Rose to Fern Flip", "B Not used yet"]
}

test "if the draft is wiped from outside, she starts again on the first floor" {
  set_time_limit(120s)
  tab = open_workshop(9)
  tape(tab, "Teal", "Sand")
  tab.click("Sand")
  tab.press("f")
  tab.store(:local, "draft", none)
  expect tab.count(css(".plan .wall")) == 6
  expect tab.count(css(".ribbon, .splash, .wall[aria-pressed=true]")) == 0
}

test "a pair is tried on the newest draft, even if this tab hasn't heard of its smaller floor" {
  set_time_limit(120s)
  tab = open_workshop(9)
  tab.click("Teal")
  tab.store(:local, "draft", `{"floor":1}`, is_heard: false)
  tab.click("Sand")
  expect rows(tab) == ["A Not used yet", "B Not used yet"]
  expect tab.count(css(".misfit, .wall[aria-pressed=true], .set-aside:not(:empty)")) == 0
  tab.click("Rose")
  expect prompt_in(tab) == "Which wall does Rose lead to?"
}

test "the room is the draft's, even if her change undoes one that this tab hadn't heard of" {
  set_time_limit(120s)
  tab = open_workshop(9)
  tab.press("f")
  tab.store(:local, "draft", `{"floor":1}`, is_heard: false)
  tab.click("Room 9's floor")
  expect tab.count(css(".plan .wall")) == 8 and rows(tab).size == 4
  expect tab.count(css(".splash")) == 0
}
