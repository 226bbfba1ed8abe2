// The page as a whole.
import test_tabs { BrowserTab, css, wait }
import ./player { fold_at_once, open_room, open_workshop, room_view, tape }

with test_tabs

test "the page fits a phone" {
  tab = open_room(9)
  tab.resize(360, 740)
  tape(tab, "Wall 1", "Wall 5")
  expect not tab.overflows_horizontally(css("html"))
}

fn expect_to_fit(tab: BrowserTab, width: Int) {
  expect not tab.overflows_horizontally(css("html, .panel, dialog, .list"))
  controls = tab.bounding_boxes(css("button, input, dialog"))
  expect controls.all(box => 0.0 <= box.x and box.x + box.width <= F64(width))
}

test "on a phone, a finger can build, play, list and remove a room, and all of it fits" {
  set_time_limit(240s)
  (width, height) = each((320, 568), (667, 320))
  tab = open_workshop(9)
  tab.resize(width, height)
  for control in ["Teal", "Sand", "Whitewash", "Bars", "Show me on the plan", "Copy"] {
    // The test scrolls each to the same spot, where taps with no pause would be a double press.
    wait(1s)
    tab.tap(control)
  }

  expect_to_fit(tab, width)
  wait(6s)
  tab.tap("Play it")
  expect tab.bounding_box(room_view()).y > 0.0
  tape(tab, "Wall 7", "Wall 8")
  fold_at_once(tab)
  expect_to_fit(tab, width)
  code = Text(tab.address()["/#room=".size..])
  for control in [
    "Another surprise",
    "Surprise me",
    "Hard",
    "My rooms",
    "Remove room {code}",
    "Remove",
  ] {
    tab.tap(control)
    expect_to_fit(tab, width)
  }

  expect tab.count(css(".my-rooms li")) == 2
}

test "random use breaks nothing" {
  set_time_limit(120s)
  tab = if each(true, false) { open_room(3) } else { open_workshop(6) }
  tab.set_frame_rate(2)
  tab.run_random_steps(40)
}
