// Moving her by the keys, a drag, a click or a tap, and what stops her.
import test_tabs { BrowserTab, css, wait }
import ./player {
  click_at, dialog_openers, drag, enter, fold_at_once, her_place, hold, is_mirrored, listed_rooms,
  open_link, open_room, room_view, sees_coat, tape, walk_ahead,
}
import ./rules/samples { plain }
import ./world/design { Switches, design }
import ./world/room_code { code_for }

with test_tabs

test "the first screen says how to move, until she has" {
  tab = open_room(1)
  expect tab.count(css(".coach")) == 1
  hold(tab, "up", 600ms)
  expect tab.count(css(".coach")) == 0
}

// The third room is 5 m long, so its plan has 44.8 units to a meter. She starts at (-0.4, -1.2).
test "each key moves her the way that it says" {
  set_time_limit(120s)
  (key, transform) = each(
    ("a", "translate(-69.4 53.8) rotate(-90)"),
    ("d", "translate(33.6 53.8) rotate(-90)"),
    ("s", "translate(-17.9 105.3) rotate(-90)"),
    ("left", "translate(-17.9 53.8) rotate(-147)"),
    ("right", "translate(-17.9 53.8) rotate(-33)"),
  )

  tab = open_room(3)
  hold(tab, key, 500ms)
  expect her_place(tab) == transform
}

test "once she's mirrored, a step to her own right goes left on the plan" {
  set_time_limit(120s)
  tab = open_room(3)
  hold(tab, "up", 2200ms)
  hold(tab, "d", 500ms)
  expect her_place(tab) == "translate(-33.6 51.1) rotate(-90)"
}

test "a key that's part of one of the browser's shortcuts doesn't move her" {
  tab = open_room(3)
  tab.key_down("ctrl")
  hold(tab, "s", 500ms)
  expect her_place(tab) == "translate(-17.9 53.8) rotate(-90)"
}

test "she stops if the window loses the focus while a key is down" {
  tab = open_room(3)
  tab.key_down("up")
  wait(300ms)
  tab.hide()
  tab.show()
  wait(500ms)
  stopped = her_place(tab)
  wait(500ms)
  expect her_place(tab) == stopped
}

test "dragging down walks her forward" {
  tab = open_room(3)
  walk_ahead(tab, 1.0)
  expect her_place(tab) == "translate(-17.9 9) rotate(-90)"
}

// Her mirror image starts 0.8 m to her right and 5 m ahead, which is 65 pixels off center.
test "a drag turns her, and doesn't count as a click" {
  tab = open_room(3)
  drag(tab, room_view(), (535.0, 300.0), (478.0, 300.0))
  wait(3s)
  expect sees_coat(tab, 470.0, 400.0) and not is_mirrored(tab)
}

// That pixel is half a meter to the left for each meter ahead, which is a turn of 27 degrees.
test "a click to her left sends her to her left" {
  tab = open_room(3)
  click_at(tab, room_view(), 265.0, 600.0)
  wait(1s)
  expect her_place(tab)?.ends_with("rotate(-117)") == true
}

test "a click on a doorway walks her through it, and entering again starts her over" {
  tab = open_room(3)
  tab.click(room_view())
  wait(3s)
  expect tab.name_of(room_view()) == "The room, with its signs reading backward"
  enter(tab, 3)
  expect not is_mirrored(tab)
}

test "a touch that's interrupted sends her nowhere" {
  tab = open_room(3)
  tab.finger_down(room_view(), 470.0, 300.0)
  tab.cancel_touch()
  wait(3s)
  expect sees_coat(tab, 535.0, 400.0)
}

test "she doesn't walk on through a flipped seam while the help hides the room" {
  tab = open_room(3)
  tab.click(room_view())
  tab.click("How to play")
  wait(3s)
  tab.click("Got it")
  expect not is_mirrored(tab)
}

test "however she's moving, any dialog brings her to rest" {
  set_time_limit(120s)
  tab = open_room(3)
  tape(tab, "Rose", "Fern")
  match each(some("up"), some("left"), none) {
    some(key) => tab.key_down(key)
    none => tab.tap(room_view())
  }

  at_first = her_place(tab)
  wait(300ms)
  tab.click(each(dialog_openers))
  wait(300ms)
  at_rest = her_place(tab)
  tab.press("escape")
  wait(300ms)
  expect at_rest != at_first and her_place(tab) == at_rest
}

test "opening the model stops her, even if a key is still down" {
  tab = open_room(3)
  tape(tab, "Rose", "Fern")
  tab.key_down("up")
  tab.click("Fold the paper model")
  wait(500ms)
  stopped = her_place(tab)
  tab.key_up("up")
  tab.click("Back to the room")
  wait(500ms)
  expect her_place(tab) == stopped
}

// The second click lands on whatever the first has uncovered.
fn click_twice(tab: BrowserTab, target: Str) {
  click_at(tab, target, 20.0, 15.0)
  wait(120ms)
  tab.pointer_down()
  tab.pointer_up()
}

test "a double click on Easy leaves her at the new room's start, and a later click walks her" {
  set_time_limit(120s)
  tab = open_room(1)
  tab.click("Surprise me")
  click_twice(tab, "Easy")
  wait(3s)
  place = her_place(tab)
  expect listed_rooms(tab).size == 1
  tab.click("Start over")
  expect place is not none and her_place(tab) == place
  wait(1s)
  click_at(tab, room_view(), 470.0, 600.0)
  wait(1s)
  expect her_place(tab) != place
}

test "a double click on Got it, or on Close, leaves her where she stood" {
  set_time_limit(120s)
  (opener, closer) = each(("How to play", "Got it"), ("My rooms", "Close"))
  tab = open_room(1)
  place = her_place(tab)
  tab.click(opener)
  click_twice(tab, closer)
  wait(1s)
  expect tab.count(css("dialog")) == 0 and her_place(tab) == place
}

// The plan shows her in this room, and in each that a dialog can take her to from it.
const tube = code_for(design(1, [plain(0, 2)], Switches { is_tracked: true }))

fn open_tube() -> BrowserTab {
  tab = open_link("/#room={tube}")
  tape(tab, "Rose", "Fern")
  tab
}

fn open_dialog(tab: BrowserTab, opener: Str) {
  if opener == "Fold the paper model" { fold_at_once(tab) } else { tab.click(opener) }
}

fn close_dialog(tab: BrowserTab, way: Str) {
  match way {
    "escape" => tab.press("escape")
    "outside" => click_at(tab, css("dialog"), -8.0, 100.0)
    "link" => tab.visit("/#")
    else => tab.click(way)
  }

  expect tab.count(css("dialog")) == 0
}

fn tap_floor(tab: BrowserTab) {
  tab.finger_down(room_view(), 300.0, 600.0)
  tab.finger_up()
}

test "however any dialog closes, a click or a tap moves her only after half a second" {
  set_time_limit(240s)
  (opener, ways): (Str, List<Str>) = each(
    ("How to play", ["escape", "outside", "Got it"]),
    ("Surprise me", ["escape", "outside", "Not now", "Easy"]),
    ("My rooms", ["escape", "outside", "Close", "Open room {tube}"]),
    ("Fold the paper model", ["escape", "outside", "Back to the room", "Another surprise"]),
    ("Fold the paper model", ["link"]),
  )

  tab = open_tube()
  for way in ways {
    open_dialog(tab, opener)
    close_dialog(tab, way)
    place = her_place(tab)
    click_at(tab, room_view(), 300.0, 600.0)
    wait(450ms)
    tap_floor(tab)
    wait(100ms)
    expect place is not none and her_place(tab) == place
    tap_floor(tab)
    wait(200ms)
    expect her_place(tab) != place
    tab.click("Start over")
  }
}

test "a press that begins just after a dialog closes isn't a click, however late it ends" {
  tab = open_tube()
  place = her_place(tab)
  for control in ["How to play", "Got it"] { tab.click(control) }
  tab.point_at(room_view(), 300.0, 600.0)
  tab.pointer_down()
  wait(600ms)
  tab.pointer_up()
  wait(300ms)
  expect her_place(tab) == place
}

test "dragging and the keys work as soon as a dialog closes" {
  tab = open_tube()
  place = her_place(tab)
  for control in ["How to play", "Got it"] { tab.click(control) }
  if each(true, false) { hold(tab, "up", 200ms) } else { walk_ahead(tab, 1.0) }

  expect her_place(tab) != place
}
