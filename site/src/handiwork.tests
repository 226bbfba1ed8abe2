// Nothing that she makes in the page is lost, unless she takes it away herself.
import random
import test_tabs { BrowserTab, css }
import ./player { enter, hold, is_mirrored, open_room, tape, work_in }

with test_tabs

// The second and fourth rooms have these same walls, so a tape would fit in the wrong one.
const wall_names = ["Rose", "Gold", "Fern", "Plum"]

type Making = stick | flip | peel | throw | start_over
type Leaving = change_room | enter_again | reload | change_tab

fn make(tab: BrowserTab, making: Making, one: Str, other: Str) {
  if making is :flip | :peel and not tab.is_visible("Flip tape A") { tape(tab, one, other) }
  match making {
    :stick => tape(tab, one, other)
    :flip => tab.click("Flip tape A")
    :peel => tab.click("Peel off tape A")
    :throw => tab.press("f")
    :start_over => tab.click("Start over")
  }
}

// A session takes seconds in Chromium, so there's one for each way of leaving. It has every kind of
// making twice, in an order that's drawn at random.
test "however she comes back to a room, its tapes and paint are as she left them" {
  set_time_limit(240s)
  leaving = each(Leaving.all)
  var dice = random.new(u64(Int(leaving))), walls = copy wall_names
  var makings = Making.all.flat_map(making => [making, making])
  dice.shuffle(edit makings)

  tabs = [open_room(4), open_room(2)]
  var left = [work_in(tabs[0]), work_in(tabs[1])], tab = 0, room = 0
  for making in makings {
    dice.shuffle(edit walls)
    make(tabs[tab], making, walls[0], walls[1])
    left[room] = work_in(tabs[tab])
    match leaving {
      :change_room => room = 1 - room
      :enter_again => {}
      :reload => tabs[tab].reload()
      :change_tab => tab = 1 - tab
    }

    enter(tabs[tab], [4, 2][room])
    expect work_in(tabs[tab]) == left[room]
  }

  // She never folded, so saving her work can't have solved a room.
  expect tabs[tab].stored(:local, "progress") is none
}

test "paint stays in its own room while she looks into another" {
  tab = open_room(3)
  tab.press("f")
  enter(tab, 2)
  expect tab.count(css(".splash")) == 0
  enter(tab, 3)
  expect tab.count(css(".splash")) == 1
  expect tab.attribute(css(".splash"), "transform") == "translate(-17.9 -44.8)"
}

test "two tabs that throw paint in one room keep each other's" {
  set_time_limit(120s)
  (one, other) = (open_room(1), open_room(1))
  for tab in [one, other, one] { tab.press("f") }
  other.reload()
  expect one.count(css(".splash")) == 3 and other.count(css(".splash")) == 3
}

test "starting over washes off the paint and unmirrors her, but keeps her tapes" {
  tab = open_room(3)
  tape(tab, "Rose", "Fern")
  tab.press("f")
  hold(tab, "down", 1s)
  expect tab.count(css(".splash")) == 1 and is_mirrored(tab)
  tab.click("Start over")
  expect tab.count(css(".splash")) == 0 and not is_mirrored(tab)
  expect tab.is_visible("Rose to Fern")
}
