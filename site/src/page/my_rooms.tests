import test_tabs { BrowserTab, css }
import ../player { Work, enter, fold_and_escape, listed_rooms, open_link, open_room, tape, work_in }
import ../rules/samples { flipped, plain }
import ../world/design { Switches, design, designs_on }

with test_tabs

const copy_of_four = code_for(design(3, [plain(0, 2), flipped(1, 3)]))
const tube = code_for(design(2, [plain(1, 3)], Switches { is_whitewashed: true, is_barred: true }))

fn solve_fourth(tab: BrowserTab) {
  tab.press("f")
  tape(tab, "Rose", "Fern")
  tape(tab, "Gold", "Plum")
  tab.click("Flip tape B")
  fold_and_escape(tab)
}

fn remove(tab: BrowserTab, code: Str, choice: Str = "Remove") {
  tab.click("My rooms")
  tab.click("Remove room {code}")
  tab.click(choice)
  tab.click("Close")
}

test "neither the nine nor a damaged link is listed" {
  tab = open_link("/#room={copy_of_four[..11]}")
  tab.click("My rooms")
  expect tab.has_text(css(".my-rooms"), "There are none yet.")
  expect tab.count(css(".my-rooms li")) == 0
}

test "each room is listed once, the last opened first, with its plan and whether it's solved" {
  set_time_limit(120s)
  tab = open_link("/#room={copy_of_four}")
  solve_fourth(tab)
  tab.visit("/#room={tube}")
  tab.click("My rooms")
  expect tab.texts(css(".my-rooms li > div")) == [
    "Room 3's floor Not solved 2 doorways, whitewash, bars · {tube}",
    "Room 4's floor Solved 4 doorways · {copy_of_four}",
  ]

  expect tab.count(css(".my-rooms li:first-child line")) == 4
  expect tab.attribute(css(".my-rooms li:first-child line:first-child"), "stroke") == "#4a4056"
  tab.click("Open room {copy_of_four}")
  expect work_in(tab).counts() == (2, 1) and listed_rooms(tab) == [copy_of_four, tube]
  enter(tab, 1)
  tab.reload()
  expect listed_rooms(tab) == [copy_of_four, tube]
  expect listed_rooms(open_link("/#room={tube}")) == [tube, copy_of_four]
}

test "removing a room asks first, and forgets its tapes, paint and mark but no other's" {
  set_time_limit(240s)
  tab = open_room(4)
  solve_fourth(tab)
  tab.visit("/#room={tube}")
  tab.press("f")
  tab.visit("/#room={copy_of_four}")
  solve_fourth(tab)
  remove(tab, copy_of_four, "Keep it")
  expect work_in(tab).counts() == (2, 1) and listed_rooms(tab) == [copy_of_four, tube]

  // She was in it, so a reload would have brought it back.
  remove(tab, copy_of_four)
  tab.reload()
  expect tab.is_visible("Three Tunnels") and listed_rooms(tab) == [tube]
  tab.visit("/#room={copy_of_four}")
  expect work_in(tab).counts() == (0, 0) and tab.is_visible("A new room")
  enter(tab, 4)
  expect work_in(tab).counts() == (2, 1) and tab.is_visible("Room 4, solved")
  tab.visit("/#room={tube}")
  remove(tab, copy_of_four)
  expect work_in(tab).counts() == (0, 1) and tab.address() == "/#room={tube}"
}

// Leaves a splash, a tape and a solved mark in a room whose only seam is Rose to Fern.
fn solve_rose_to_fern(tab: BrowserTab) {
  tab.press("f")
  tape(tab, "Rose", "Fern")
  fold_and_escape(tab)
}

test "removing the middle one of three rooms leaves the others solved, taped and painted" {
  set_time_limit(240s)
  tab = open_link("/")
  for floor in [2, 4, 7] {
    tab.click("Build a room")
    tab.click("Room {floor}'s floor")
    if floor == 2 { tape(tab, "Rose", "Fern") }
    tab.click("Play it")
    solve_rose_to_fern(tab)
  }

  codes = listed_rooms(tab)
  remove(tab, codes[1])
  tab.reload()
  tab.click("My rooms")
  expect tab.texts(css(".my-rooms li > div")) == [
    "Room 7's floor Solved 2 doorways · {codes[0]}",
    "Room 2's floor Solved 2 doorways · {codes[2]}",
  ]

  tab.click("Close")
  for code in [codes[0], codes[2]] {
    tab.visit("/#room={code}")
    expect tab.texts(css(".pair")) == ["Rose to Fern"]
    expect tab.count(css(".splash")) == 1
  }
}

// Beside the first, one has another switch, one another floor, and one other seams.
const neighbors = [
  design(3, [plain(0, 2)]),
  design(3, [plain(0, 2)], Switches { is_tracked: true }),
  design(1, [plain(0, 2)]),
  design(3, [plain(0, 2), flipped(1, 3)]),
].map(made => code_for(made))

// She's in the last of them when she removes one.
test "whichever room she removes, every other keeps its tapes, its paint and its mark" {
  set_time_limit(240s)
  tab = open_room(4)
  solve_fourth(tab)
  var before = List<Work>()
  for code in neighbors {
    tab.visit("/#room={code}")
    if code == copy_of_four { solve_fourth(tab) } else { solve_rose_to_fern(tab) }
    work = work_in(tab)
    expect work.rows.all(row => row.contains(" to ")) and not work.ribbons.is_empty()
    expect work.splashes.size == 1 and work.is_solved
    before.push(work)
  }

  removed = each(0, 2, 3)
  remove(tab, neighbors[removed])
  tab.reload()
  expect listed_rooms(tab) == neighbors.filter(code => code != neighbors[removed]).reversed()
  for index, code in neighbors {
    tab.visit("/#room={code}")
    work = work_in(tab)
    if index == removed {
      expect work.rows.all(row => row.ends_with("Not used yet"))
      expect work.counts() == (0, 0) and not work.is_solved
    } else {
      expect work == before[index]
    }
  }

  enter(tab, 4)
  expect work_in(tab).counts() == (2, 1) and tab.is_visible("Room 4, solved")
}

test "tabs keep each other's rooms, as they open and remove their own" {
  set_time_limit(120s)
  codes = designs_on(1, Switches {})[..4].map(made => code_for(made))
  tabs = codes[..3].map(code => open_link("/#room={code}"))
  tabs[0].hide()
  remove(tabs[2], codes[1])
  tabs[0].visit("/#room={codes[3]}")
  tabs[0].show()
  tabs[2].reload()
  for tab in tabs { expect listed_rooms(tab) == [codes[2], codes[3], codes[0]] }
}

test "a room that another tab removes is wiped here too, and is listed again if she plays on" {
  set_time_limit(120s)
  (tab, other) = (open_link("/#room={copy_of_four}"), open_room(1))
  solve_fourth(tab)
  remove(other, copy_of_four)
  expect work_in(tab).counts() == (0, 0) and listed_rooms(tab) == []
  if each(true, false) { tab.press("f") } else { tape(tab, "Rose", "Gold") }
  expect listed_rooms(other) == [copy_of_four]
}

test "the keyboard can remove one room and open the next" {
  tab = open_link("/#room={tube}")
  tab.visit("/#room={copy_of_four}")
  tab.press_in("My rooms", "enter")
  tab.press_in("Remove room {copy_of_four}", "enter")
  tab.press_in("Remove", "enter")
  tab.press("tab")
  expect tab.is_focused("Open room {tube}")
  tab.press("enter")
  expect tab.address() == "/#room={tube}" and tab.count(css("dialog")) == 0
}
