// A click that was meant for a dialog doesn't send her walking.
import test_tabs { BrowserTab, css, wait }
import ../player { listed_rooms, open_room, room_view }
import ./workbench { her_place }

with test_tabs

fn click_at(tab: BrowserTab, target: Str, x: F64, y: F64) {
  tab.point_at(target, x, y)
  tab.pointer_down()
  tab.pointer_up()
}

// The second click lands on whatever the first has uncovered.
fn click_twice(tab: BrowserTab, target: Str) {
  click_at(tab, target, 20.0, 15.0)
  wait(120ms)
  tab.pointer_down()
  tab.pointer_up()
}

test "a double click on Easy leaves her at the new room's start, and a later click walks her" {
  set_time_limit(120s)
  tab = open_room(1)
  tab.click("Surprise me")
  click_twice(tab, "Easy")
  wait(3s)
  place = her_place(tab)
  expect listed_rooms(tab).size == 1
  tab.click("Start over")
  expect place is not none and her_place(tab) == place
  wait(1s)
  click_at(tab, room_view(), 470.0, 600.0)
  wait(1s)
  expect her_place(tab) != place
}

test "a double click on Got it, or on Close, leaves her where she stood" {
  set_time_limit(120s)
  (opener, closer) = each(("How to play", "Got it"), ("My rooms", "Close"))
  tab = open_room(1)
  place = her_place(tab)
  tab.click(opener)
  click_twice(tab, closer)
  wait(1s)
  expect tab.count(css("dialog")) == 0 and her_place(tab) == place
}
