// Nothing that she makes in the page is lost, unless she takes it away herself.
import random
import test_tabs { BrowserTab }
import ./player { enter, open_room, tape, work_in }

with test_tabs

// The second and fourth rooms have these same walls, so a tape would fit in the wrong one.
const wall_names = ["Rose", "Gold", "Fern", "Plum"]

type Making = stick | flip | peel | throw | start_over
type Leaving = change_room | enter_again | reload | change_tab

fn make(tab: BrowserTab, making: Making, one: Str, other: Str) {
  if making is :flip | :peel and not tab.is_visible("Flip tape A") { tape(tab, one, other) }
  match making {
    :stick => tape(tab, one, other)
    :flip => tab.click("Flip tape A")
    :peel => tab.click("Peel off tape A")
    :throw => tab.press("f")
    :start_over => tab.click("Start over")
  }
}

// A session takes seconds in Chromium, so there's one for each way of leaving. It has every kind of
// making twice, in an order that's drawn at random.
test "however she comes back to a room, its tapes and paint are as she left them" {
  set_time_limit(240s)
  leaving = each(Leaving.all)
  var dice = random.new(u64(Int(leaving))), walls = copy wall_names
  var makings = Making.all.flat_map(making => [making, making])
  dice.shuffle(edit makings)

  tabs = [open_room(4), open_room(2)]
  var left = [work_in(tabs[0]), work_in(tabs[1])], tab = 0, room = 0
  for making in makings {
    dice.shuffle(edit walls)
    make(tabs[tab], making, walls[0], walls[1])
    left[room] = work_in(tabs[tab])
    match leaving {
      :change_room => room = 1 - room
      :enter_again => {}
      :reload => tabs[tab].reload()
      :change_tab => tab = 1 - tab
    }

    enter(tabs[tab], [4, 2][room])
    expect work_in(tabs[tab]) == left[room]
  }

  // She never folded, so saving her work can't have solved a room.
  expect tabs[tab].stored(:local, "progress") is none
}
