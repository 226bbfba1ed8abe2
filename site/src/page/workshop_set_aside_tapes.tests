// Tapes that don't fit the floor: how long they last, and the note that names them.
import test_tabs { BrowserTab, css, wait }
import ../player {
  flips, fold_at_once, folded_headline, headline, link_in, open_link, open_workshop, rows, tape,
  tape_pairs,
}

with test_tabs

fn set_aside(tab: BrowserTab) -> Text { tab.texts(css(".set-aside")).join("").cut(':').0 }

// The octagon, with three or four tapes, of which C is flipped. A floor with four walls has both of
// A's, one of B's, neither of C's and one of D's.
fn open_with_tapes(count: Int) -> BrowserTab {
  tab = open_workshop(9)
  pairs = [("Rose", "Fern"), ("Gold", "Sand"), ("Rust", "Blue"), ("Plum", "Teal")]
  tape_pairs(tab, pairs[..count])
  tab.click("Flip tape C")
  tab
}

test "a tape between unequal walls is set aside, and is no part of the room or its link" {
  set_time_limit(120s)
  tab = open_workshop(2)
  tape(tab, "Rose", "Gold")
  link = link_in(tab)
  tab.click("Room 3's floor")
  expect tab.texts(css(".set-aside")) == [
    "Tape A is set aside: its walls are missing or unequal here. It comes back on a floor that fits, unless a new tape takes its letter or one of its walls.",
  ]

  expect rows(tab) == ["A Not used yet", "B Not used yet"] and tab.count(css(".ribbon")) == 0
  expect tab.is_disabled("Play it") and tab.is_disabled("Fold the paper model")
  expect not tab.is_visible("Link to this room")
  tab.click("Room 2's floor")
  expect link_in(tab) == link and set_aside(tab) == ""
}

test "tapes that are set aside outlast a switch, a refused pair, a fold, a game and a reload" {
  set_time_limit(120s)
  tab = open_with_tapes(3)
  tab.click("Room 3's floor")
  expect rows(tab) == ["A Rose to Fern Flip", "B Not used yet"]
  expect set_aside(tab) == "Tapes B, C are set aside"
  tab.click("Bars")
  tape(tab, "Gold", "Rose")
  expect tab.has_text(css(".prompt"), "Gold is 5.0 m and Rose is 4.2 m.")
  expect folded_headline(tab) == "Your tapes make a tube."
  link = link_in(tab)
  tab.click("Play it")
  expect link_in(tab) == link and rows(tab) == ["A Not used yet"]
  tape(tab, "Rose", "Fern")
  tab.click("Build a room")
  tab.reload()
  tab.click("Room 8's floor")
  expect tab.texts(css(".pair")) == ["Rose to Fern", "Rust to Blue"]
  expect set_aside(tab) == "Tape B is set aside"
  tab.click("Room 9's floor")
  expect tab.texts(css(".pair")) == ["Rose to Fern", "Gold to Sand", "Rust to Blue"]
  expect flips(tab, ["A", "B", "C"]) == [false, false, true] and set_aside(tab) == ""
}

test "flipping or peeling a tape leaves those that are set aside" {
  set_time_limit(120s)
  tab = open_with_tapes(4)
  tab.click("Room 2's floor")
  for _ in 0..2 { tab.click("Flip tape A") }
  expect tab.texts(css(".set-aside")) == [
    "Tapes B, C, D are set aside: their walls are missing or unequal here. Each comes back on a floor that fits, unless a new tape takes its letter or one of its walls.",
  ]

  tab.click("Room 9's floor")
  expect tab.texts(css(".pair")) == ["Rose to Fern", "Gold to Sand", "Rust to Blue", "Plum to Teal"]
  expect flips(tab, ["A", "B", "C", "D"]) == [false, false, true, false]
  tab.click("Room 2's floor")
  tab.click("Peel off tape A")
  tab.reload()
  expect tab.is_disabled("Play it") and tab.is_disabled("Fold the paper model")
  tab.click("Room 9's floor")
  expect rows(tab)
    == ["A Not used yet", "B Gold to Sand Flip", "C Rust to Blue Flip", "D Plum to Teal Flip"]
  expect flips(tab, ["B", "C", "D"]) == [false, true, false]
}

test "a new tape replaces the set-aside tapes on its walls, and the rest stay out of the room" {
  set_time_limit(120s)
  (tab, other) = (open_with_tapes(4), open_link("/#workshop", browser: "friend"))
  tab.click("Room 2's floor")
  tape(tab, "Gold", "Plum")
  expect rows(tab) == ["A Rose to Fern Flip", "B Gold to Plum Flip"]
  expect set_aside(tab) == "Tape C is set aside"
  other.click("Room 2's floor")
  tape(other, "Rose", "Fern")
  tape(other, "Gold", "Plum")
  expect link_in(tab).cut('#').1 == link_in(other).cut('#').1
  expect folded_headline(tab) == "Your tapes make a torus."
  tab.click("Room 9's floor")
  expect rows(tab)
    == ["A Rose to Fern Flip", "B Gold to Plum Flip", "C Rust to Blue Flip", "D Not used yet"]
  expect flips(tab, ["A", "B", "C"]) == [false, false, true]
}

test "a new tape replaces the set-aside tape that has its letter, and no other" {
  set_time_limit(120s)
  tab = open_workshop(9)
  tape_pairs(tab, [("Rose", "Fern"), ("Rust", "Blue"), ("Teal", "Sand")])
  tab.click("Room 2's floor")
  tape(tab, "Gold", "Plum")
  tab.click("Room 9's floor")
  expect rows(tab)
    == ["A Rose to Fern Flip", "B Gold to Plum Flip", "C Teal to Sand Flip", "D Not used yet"]
  expect tab.texts(css(".wall:has(line[stroke='#4a4056'])")) == ["Rust", "Blue"]
}

test "a pair that's taped again keeps its flip, and is folded after those that were set aside" {
  set_time_limit(120s)
  tab = open_workshop(9)
  tape_pairs(tab, [("Rose", "Fern"), ("Rust", "Blue"), ("Gold", "Plum")])
  tab.click("Flip tape A")
  tab.click("Room 2's floor")
  tape(tab, "Fern", "Rose")
  expect rows(tab)[0] == "A Fern to Rose Flip" and tab.is_checked("Flip tape A")
  expect set_aside(tab) == "Tape B is set aside"
  tab.click("Room 9's floor")
  fold_at_once(tab)
  expect tab.texts(css(".findings li"))
    == ["B Rust to Blue Shut", "C Gold to Plum Shut", "A Fern to Rose, flipped Shut"]
  expect headline(tab) == "Your tapes make a Klein bottle with 1 hole."
}

test "she can choose the letter of a tape that's set aside, and the new tape replaces it" {
  set_time_limit(120s)
  tab = open_workshop(9)
  tape_pairs(tab, [("Rose", "Fern"), ("Rust", "Blue"), ("Teal", "Sand")])
  tab.click("Room 8's floor")
  tab.click("Peel off tape A")
  tab.click("Use tape C next")
  expect rows(tab)[2] == "C Pick its two walls"
  tab.press("escape")
  expect rows(tab)[2] == "C Not used yet" and set_aside(tab) == "Tape C is set aside"
  tab.click("Use tape C next")
  tape(tab, "Gold", "Plum")
  expect rows(tab)[2] == "C Gold to Plum Flip" and set_aside(tab) == ""
  tab.click("Room 9's floor")
  expect rows(tab)
    == ["A Not used yet", "B Rust to Blue Flip", "C Gold to Plum Flip", "D Not used yet"]
}

fn is_in_window(tab: BrowserTab, target: Str, height: Int) -> Bool {
  box = tab.bounding_box(target)
  box.y > -1.0 and box.y + box.height < F64(height + 1)
}

test "at the top of a phone's page, she can read which tapes are set aside" {
  set_time_limit(120s)
  tab = open_with_tapes(4)
  tab.resize(390, 844)
  tab.scroll_by(css("h1"), 0.0, -2000.0)
  wait(300ms)
  tab.click("Room 2's floor")
  wait(300ms)
  expect set_aside(tab) == "Tapes B, C, D are set aside"
  expect is_in_window(tab, css(".set-aside"), 844) and tab.bounding_box(css(".masthead")).y == 0.0
}

// Scrolls the page, or the workshop's panel, to bring the floors as near to `y` as they'll go.
fn scroll_floors_to(tab: BrowserTab, y: F64) {
  tab.hover(css(".floors"))
  tab.scroll_by(css(".floors"), 0.0, tab.bounding_box(css(".floors")).y - y)
  wait(300ms)
}

test "in any window, wherever the floors are on the screen, choosing one shows the note" {
  set_time_limit(240s)
  tab = open_with_tapes(4)
  for (width, height) in [(320, 568), (360, 640), (390, 844), (667, 320), (320, 256), (1280, 800)] {
    tab.resize(width, height)
    for (floor, y) in [(2, F64(height) - 50.0), (8, 0.0), (3, F64(height) - 50.0)] {
      scroll_floors_to(tab, y)
      tab.click("Room {floor}'s floor")
      wait(300ms)
      expect set_aside(tab).ends_with("are set aside")
      expect is_in_window(tab, css(".set-aside"), height)
      expect is_in_window(tab, css(".floors"), height)
    }
  }
}

test "two tabs take turns to choose the floor, and a third that's playing is left alone" {
  set_time_limit(120s)
  tab = open_with_tapes(3)
  tab.click("Room 3's floor")
  other = open_link("/#workshop")
  playing = open_link("/#room={link_in(tab).cut('=').1 else ""}")
  tape(playing, "Rose", "Fern")
  playing.press("f")
  tab.click("Gold")
  other.click("Room 8's floor")
  expect set_aside(tab) == "Tape B is set aside" and tab.count(css(".wall[aria-pressed=true]")) == 0
  tab.click("Room 9's floor")
  expect other.texts(css(".pair")) == ["Rose to Fern", "Gold to Sand", "Rust to Blue"]
  expect link_in(other) == link_in(tab)
  expect rows(playing) == ["A Rose to Fern Flip"] and playing.count(css(".splash")) == 1
}
