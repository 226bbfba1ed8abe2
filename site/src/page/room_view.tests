// A click that was meant for a dialog doesn't send her walking.
import test_tabs { BrowserTab, css, wait }
import ../player {
  click_at, fold_at_once, her_place, hold, listed_rooms, open_link, open_room, room_view, tape,
  walk_ahead,
}
import ../rules/samples { plain }
import ../world/design { Switches, design }
import ../world/room_code { code_for }

with test_tabs

// The second click lands on whatever the first has uncovered.
fn click_twice(tab: BrowserTab, target: Str) {
  click_at(tab, target, 20.0, 15.0)
  wait(120ms)
  tab.pointer_down()
  tab.pointer_up()
}

test "a double click on Easy leaves her at the new room's start, and a later click walks her" {
  set_time_limit(120s)
  tab = open_room(1)
  tab.click("Surprise me")
  click_twice(tab, "Easy")
  wait(3s)
  place = her_place(tab)
  expect listed_rooms(tab).size == 1
  tab.click("Start over")
  expect place is not none and her_place(tab) == place
  wait(1s)
  click_at(tab, room_view(), 470.0, 600.0)
  wait(1s)
  expect her_place(tab) != place
}

test "a double click on Got it, or on Close, leaves her where she stood" {
  set_time_limit(120s)
  (opener, closer) = each(("How to play", "Got it"), ("My rooms", "Close"))
  tab = open_room(1)
  place = her_place(tab)
  tab.click(opener)
  click_twice(tab, closer)
  wait(1s)
  expect tab.count(css("dialog")) == 0 and her_place(tab) == place
}

// The plan shows her in this room, and in each that a dialog can take her to from it.
const tube = code_for(design(1, [plain(0, 2)], Switches { is_tracked: true }))

fn open_tube() -> BrowserTab {
  tab = open_link("/#room={tube}")
  tape(tab, "Rose", "Fern")
  tab
}

fn open_dialog(tab: BrowserTab, opener: Str) {
  if opener == "Fold the paper model" { fold_at_once(tab) } else { tab.click(opener) }
}

fn close_dialog(tab: BrowserTab, way: Str) {
  match way {
    "escape" => tab.press("escape")
    "outside" => click_at(tab, css("dialog"), -8.0, 100.0)
    "link" => tab.visit("/#")
    else => tab.click(way)
  }

  expect tab.count(css("dialog")) == 0
}

fn tap_floor(tab: BrowserTab) {
  tab.finger_down(room_view(), 300.0, 600.0)
  tab.finger_up()
}

test "however any dialog closes, a click or a tap moves her only after half a second" {
  set_time_limit(240s)
  (opener, ways): (Str, List<Str>) = each(
    ("How to play", ["escape", "outside", "Got it"]),
    ("Surprise me", ["escape", "outside", "Not now", "Easy"]),
    ("My rooms", ["escape", "outside", "Close", "Open room {tube}"]),
    ("Fold the paper model", ["escape", "outside", "Back to the room", "Another surprise"]),
    ("Fold the paper model", ["link"]),
  )

  tab = open_tube()
  for way in ways {
    open_dialog(tab, opener)
    close_dialog(tab, way)
    place = her_place(tab)
    click_at(tab, room_view(), 300.0, 600.0)
    wait(450ms)
    tap_floor(tab)
    wait(100ms)
    expect place is not none and her_place(tab) == place
    tap_floor(tab)
    wait(200ms)
    expect her_place(tab) != place
    tab.click("Start over")
  }
}

test "a press that begins just after a dialog closes isn't a click, however late it ends" {
  tab = open_tube()
  place = her_place(tab)
  for control in ["How to play", "Got it"] { tab.click(control) }
  tab.point_at(room_view(), 300.0, 600.0)
  tab.pointer_down()
  wait(600ms)
  tab.pointer_up()
  wait(300ms)
  expect her_place(tab) == place
}

test "dragging and the keys work as soon as a dialog closes" {
  tab = open_tube()
  place = her_place(tab)
  for control in ["How to play", "Got it"] { tab.click(control) }
  if each(true, false) { hold(tab, "up", 200ms) } else { walk_ahead(tab, 1.0) }

  expect her_place(tab) != place
}
