import test_tabs { css, open_blank_tab, wait }
import ../player { enter, fold_at_once, headline, link_in, marks, open_link, pixel, rows, tape }
import ../rules/samples { flipped, plain }
import ../world/design { design }
import ../world/room_code { forged }

with test_tabs

// This is the sixth room's floor, with Rose flipped to Fern, and Gold to Plum.
const pentagon = "/#room=tjwpcqgjbwmw"

fn address_of(made: Design) -> Text { "/#room={code_for(made)}" }

test "a link opens its room untaped, which is judged as the nine are and outlasts a reload" {
  set_time_limit(120s)
  tab = open_link(pentagon)
  expect tab.texts(css(".plan .wall")) == ["Rose", "Gold", "Fern", "Plum"]
  expect tab.count(css(".plan line title")) == 1
  expect rows(tab) == ["A Not used yet", "B Not used yet"]
  tape(tab, "Rose", "Fern")
  tape(tab, "Gold", "Plum")
  fold_at_once(tab)
  expect marks(tab) == ["Wrong", "Right"]
  expect tab.texts(css("figcaption")) == ["Rose in the room", "Rose in your model"]
  expect tab.stored(:local, "progress") is none
  tab.press("escape")
  tab.click("Flip tape A")
  fold_at_once(tab)
  expect tab.texts(css(".outcome > *")) == [
    "You've been walking on a Klein bottle with 1 hole.",
    "It's a tube whose ends are joined the wrong way round, so that it has no inside or outside, and the solid stone is the rim of 1 hole in it.",
  ]

  tab.reload()
  expect tab.address() == pentagon and tab.is_checked("Flip tape A")
  expect rows(tab) == ["A Rose to Fern Flip", "B Gold to Plum Flip"]
  expect tab.is_visible("A new room, solved") and tab.count(css(".rooms .solved")) == 0
}

test "the link that's shown and copied is the room's own, whatever she has done in it" {
  tab = open_link(pentagon)
  tape(tab, "Rose", "Gold")
  tab.press("f")
  tab.click("Copy")
  link = link_in(tab)
  expect link.starts_with("http") and link.ends_with(pentagon) and tab.copied() == link
  expect tab.is_visible("The link is copied.")
}

test "a damaged link says so, opens the first room, and saves nothing" {
  impossible = forged([2, 0, 2, 0, 4, 6, 8, 10, 12, 14])
  tab = open_link("/#room={each("tjwpcqgjbwm", "tjwpc7gjbwmw", "tjwpcqgjbwm%", "", impossible)}")
  expect tab.has_text(css(".damage"), "link is damaged") and tab.is_visible("Three Tunnels")
  expect tab.stored_keys(:local).is_empty()
  tab.click("Dismiss")
  expect tab.count(css(".damage")) == 0
}

test "a link that's pasted into an open tab is followed, and Back undoes that" {
  set_time_limit(120s)
  tab = open_blank_tab()
  tab.store(:local, "progress", `{"solved":[0]}`)
  tab.visit("/")
  tab.set_frame_rate(10)
  tab.visit(pentagon)
  expect tab.is_visible("Parts Unknown")
  tab.back()
  expect tab.is_visible("Round the Corner")
  tab.forward()
  tape(tab, "Rose", "Fern")
  tape(tab, "Gold", "Plum")
  tab.click("Fold the paper model")
  tab.visit("/#room=tjw")
  expect tab.is_visible("Round the Corner") and tab.has_text(css(".damage"), "link is damaged")
  expect tab.count(css("dialog")) == 0
}

test "once she has gone to one of the nine, a reload doesn't go back to the link" {
  tab = open_link(pentagon)
  enter(tab, 1)
  tab.reload()
  expect tab.address() == "/" and tab.is_visible("Three Tunnels")
}

test "the view shows the new room, though she stands just where she did in the last" {
  tab = open_link(address_of(design(1, [plain(0, 2)])))
  fern = pixel(tab, 200.0, 150.0)
  tab.visit(address_of(design(1, [plain(1, 3)])))
  wait(300ms)
  stone = pixel(tab, 200.0, 150.0)
  expect fern.g > fern.r + 20 and stone.r >= stone.g
}

test "a copy of the fourth room shares nothing with it, and doesn't end the nine" {
  set_time_limit(120s)
  tab = open_link(address_of(design(3, [plain(0, 2), flipped(1, 3)])))
  tab.store(:local, "progress", `{"solved":[0,1,2,4,5,6,7,8]}`)
  tab.press("f")
  tape(tab, "Rose", "Fern")
  tape(tab, "Gold", "Plum")
  tab.click("Flip tape B")
  fold_at_once(tab)
  expect marks(tab) == ["Right", "Right"] and not tab.is_visible("Next room")
  tab.press("escape")
  enter(tab, 4)
  expect tab.is_visible("Room 4") and tab.count(css(".splash")) == 0
  expect rows(tab) == ["A Not used yet", "B Not used yet"]
}

test "with all nine solved, a new room's verdict says nothing of them" {
  tab = open_link(address_of(design(1, [plain(0, 2)])))
  tab.store(:local, "progress", `{"solved":[0,1,2,3,4,5,6,7,8]}`)
  tape(tab, "Rose", "Fern")
  fold_at_once(tab)
  expect tab.has_text(css(".outcome"), "a tube.") and not tab.has_text(css(".outcome"), "nine")
}

test "the address takes her out of the workshop and back, and closes the model" {
  set_time_limit(120s)
  tab = open_link("/#workshop")
  tape(tab, "Rose", "Plum")
  fold_at_once(tab)
  expect headline(tab) == "Your tapes make a tube."
  tab.visit(pentagon)
  expect tab.count(css("dialog")) == 0 and tab.is_visible("Parts Unknown")
  expect rows(tab) == ["A Not used yet", "B Not used yet"]
  tab.back()
  expect tab.is_visible("The Workshop") and tab.count(css("dialog")) == 0
  expect tab.texts(css(".pair")) == ["Rose to Plum"]
  tab.visit("/#nonsense")
  expect tab.is_visible("Three Tunnels") and tab.address() == "/"
  expect tab.count(css(".damage")) == 0
}

test "the notice of a damaged link stays while she plays, and goes for good when she leaves" {
  set_time_limit(120s)
  tab = open_link("/#room=tjw")
  tab.click("Throw paint")
  tape(tab, "Rose", "Plum")
  for control in ["How to play", "Got it"] { tab.click(control) }
  expect tab.has_text(css(".damage"), "link is damaged")
  tab.click("Build a room")
  expect tab.count(css(".damage")) == 0
  enter(tab, 1)
  expect tab.count(css(".damage")) == 0
  expect tab.texts(css(".pair")) == ["Rose to Plum"] and tab.count(css(".splash")) == 1
}
