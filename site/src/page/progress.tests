import test_tabs { BrowserTab, css, open_blank_tab }
import ../player { enter, fold_and_escape, fold_at_once, next_paint, open_room, rows, tape }

with test_tabs

fn open_with(stored: Str) -> BrowserTab {
  tab = open_blank_tab()
  tab.store(:local, "progress", stored)
  tab.visit("/")
  tab.set_frame_rate(10)
  tab
}

fn solved_rooms(tab: BrowserTab) -> List<Text> { tab.texts(css(".rooms .solved")) }

test "only a right answer solves a room and leads on to the next" {
  set_time_limit(120s)
  tab = open_room(3)
  tape(tab, "Rose", "Fern")
  fold_at_once(tab)
  expect tab.texts(css(".choices button")) == ["Back to the room"]
  tab.click("Back to the room")
  expect solved_rooms(tab).is_empty()
  tab.click("Flip tape A")
  fold_at_once(tab)
  tab.click("Next room")
  expect tab.is_visible("Half and Half") and solved_rooms(tab) == ["3"]
}

test "neither paint nor a right answer solves a room until she folds it" {
  set_time_limit(120s)
  tab = open_room(6)
  for _ in 0..6 { tab.press("f") }
  tape(tab, "Fern", "Plum")
  tape(tab, "Gold", "Rust")
  tab.reload()
  expect solved_rooms(tab).is_empty()
  enter(tab, 6)
  fold_and_escape(tab)
  expect solved_rooms(tab) == ["6"]
}

// This is how the page has saved them so far.
test "the tapes, paint and solved rooms that a browser already holds are kept" {
  tab = open_blank_tab()
  tab.store(:local, "progress", `{"solved":[0,1]}`)
  tab.store(
    :local,
    "tapes",
    `{"rooms":[[2,[{"label":"a","seam":{"first":0,"second":2,"is_flipped":true}}]]]}`,
  )
  tab.store(:local, "paint", `{"rooms":[[2,[{"pigment":"pink","x":-0.4,"y":1.0}]]]}`)
  tab.visit("/")
  expect solved_rooms(tab) == ["1", "2"]
  expect tab.is_visible("Rose to Fern") and tab.is_checked("Flip tape A")
  expect tab.attribute(css(".splash"), "transform") == "translate(-17.9 -44.8)"
}

test "the work that a browser holds for a new room is kept, and solves none of the nine" {
  tab = open_blank_tab()
  tab.store(:local, "progress", `{"solved":[1444553067214]}`)
  tab.store(
    :local,
    "tapes",
    `{"rooms":[[1444553067214,[{"label":"b","seam":{"first":3,"second":1,"is_flipped":true}}]]]}`,
  )
  tab.store(:local, "paint", `{"rooms":[[1444553067214,[{"pigment":"violet","x":0.0,"y":1.0}]]]}`)
  tab.visit("/#room=tjwpcqgjbwmw")
  expect tab.is_visible("A new room, solved") and solved_rooms(tab).is_empty()
  expect rows(tab) == ["A Not used yet", "B Plum to Gold Flip"]
  expect tab.is_checked("Flip tape B")
  expect tab.attribute(css(".splash"), "fill") == "#7b3ff2" and next_paint(tab) == :orange
}

test "Next room skips those that are solved, and goes round from the last to the first" {
  set_time_limit(120s)
  tab = open_room(1)
  for (number, next) in [(1, 2), (4, 5), (3, 5), (9, 2)] {
    enter(tab, number)
    tape_solution(tab, number)
    fold_at_once(tab)
    tab.click("Next room")
    expect tab.is_visible("Room {next} of 9")
  }
}

test "a room is solved once, even if she folds it twice and doesn't wait to see" {
  tab = open_with(`{"solved":[0,1]}`)
  tape(tab, "Fern", "Rose")
  tab.click("Flip tape A")
  for _ in 0..2 { fold_and_escape(tab) }

  expect tab.stored(:local, "progress") == `{"solved":[0,1,2]}`
  tab.reload()
  expect tab.is_visible("Half and Half") and solved_rooms(tab) == ["1", "2", "3"]
}

test "solving the last room that's left ends the game, whichever it is" {
  tab = open_with(`{"solved":[0,1,3,4,5,6,7,8]}`)
  tape(tab, "Rose", "Fern")
  tab.click("Flip tape A")
  fold_at_once(tab)
  expect tab.has_text(css(".outcome"), "That's all nine rooms.")
  expect tab.texts(css(".choices button")) == ["Back to the room"]
}

test "saved progress that makes no sense starts her in the first room" {
  tab = open_with(each("not JSON", `{"solved":[-1,99]}`))
  expect tab.is_visible("Three Tunnels") and solved_rooms(tab).is_empty()
}

test "once every room is solved, the page opens at the first" {
  tab = open_with(`{"solved":[0,1,2,3,4,5,6,7,8]}`)
  expect tab.is_visible("Three Tunnels") and solved_rooms(tab).size == 9
}

test "two tabs that each solve a room keep both" {
  set_time_limit(120s)
  (one, other) = (open_room(2), open_room(3))
  tape(one, "Rose", "Plum")
  tape(one, "Fern", "Gold")
  tape(other, "Rose", "Fern")
  other.click("Flip tape A")
  for tab in [one, other] { fold_and_escape(tab) }

  one.reload()
  expect solved_rooms(one) == ["2", "3"] and solved_rooms(other) == ["2", "3"]
}

const solutions = [
  "Plum-Rose,Rust-Gold,Blue-Fern",
  "Rose-Plum,Fern-Gold",
  "Fern~Rose",
  "Plum~Gold,Fern-Rose",
  "Rust~Plum,Blue-Fern,Gold-Rose",
  "Rust-Gold,Plum-Fern",
  "Wall 4~Wall 3,Wall 2~Wall 1",
  "Wall 1~Wall 6,Wall 5-Wall 3,Wall 4-Wall 2",
  "Wall 1-Wall 7,Wall 8-Wall 6,Wall 5-Wall 3,Wall 4-Wall 2",
]

// In a solution, a tilde marks a flipped seam.
fn tape_solution(tab: BrowserTab, number: Int) {
  for position, seam in solutions[number - 1].split(',').list() {
    walls = seam.replace("~", "-")
    (one, other) = walls.cut('-')
    tape(tab, one, other else "")
    if seam.has('~') { tab.click("Flip tape {["A", "B", "C", "D"][position]}") }
  }
}

test "every room can be solved from its plan" {
  set_time_limit(120s)
  tab = open_room(1)
  for number in 1..=9 {
    enter(tab, number)
    tape_solution(tab, number)
    fold_and_escape(tab)
    expect solved_rooms(tab).size == number
  }
}
