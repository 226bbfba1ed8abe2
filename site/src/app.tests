// The page as a whole.
import test_tabs { BrowserTab, becomes_true, css, wait }
import ./player {
  fold_at_once, headline, hold, marks, open_link, open_room, open_workshop, room_view, tape,
  tape_pairs,
}

with test_tabs

test "README.md's example runs as it's shown" {
  set_time_limit(120s)
  tab = open_link("/")
  expect tab.is_visible("Three Tunnels")
  hold(tab, "up", 2s)

  // She began in the middle, and has walked north, so only the seam can have brought her south.
  you = tab.bounding_box(css(".you"))
  expect (tab.bounding_box("Rose").y - you.y).abs() < (tab.bounding_box("Plum").y - you.y).abs()
  tape_pairs(tab, [("Rose", "Plum"), ("Gold", "Rust"), ("Fern", "Blue")])
  tab.click("Fold the paper model")
  expect becomes_true(15s, () => headline(tab) == "You've been walking on a torus.")
  expect marks(tab) == ["Right", "Right", "Right"]
}

test "the page fits a phone" {
  tab = open_room(9)
  tab.resize(360, 740)
  tape(tab, "Wall 1", "Wall 5")
  expect not tab.overflows_horizontally(css("html"))
}

fn expect_to_fit(tab: BrowserTab, width: Int) {
  expect not tab.overflows_horizontally(css("html, .panel, dialog, .list"))
  controls = tab.bounding_boxes(css("button, input, dialog"))
  expect controls.all(box => 0.0 <= box.x and box.x + box.width <= F64(width))
}

test "on a phone, a finger can build, play, list and remove a room, and all of it fits" {
  set_time_limit(240s)
  (width, height) = each((320, 568), (667, 320))
  tab = open_workshop(9)
  tab.resize(width, height)
  for control in ["Teal", "Sand", "Whitewash", "Bars", "Show me on the plan", "Copy"] {
    // The test scrolls each to the same spot, where taps with no pause would be a double press.
    wait(1s)
    tab.tap(control)
  }

  expect_to_fit(tab, width)
  wait(6s)
  tab.tap("Play it")
  expect tab.bounding_box(room_view()).y > 0.0
  tape(tab, "Wall 7", "Wall 8")
  fold_at_once(tab)
  expect_to_fit(tab, width)
  code = Text(tab.address()["/#room=".size..])
  for control in [
    "Another surprise",
    "Surprise me",
    "Hard",
    "My rooms",
    "Remove room {code}",
    "Remove",
  ] {
    tab.tap(control)
    expect_to_fit(tab, width)
  }

  expect tab.count(css(".my-rooms li")) == 2
}

test "random use breaks nothing" {
  set_time_limit(120s)
  tab = if each(true, false) { open_room(3) } else { open_workshop(6) }
  tab.set_frame_rate(2)
  tab.run_random_steps(40)
}
