// What someone who has only a keyboard needs from every control.
import test_tabs { BrowserTab, css, open_tab, wait }
import ./player { dialog_openers, enter, open_link, open_room, sees_coat, tape }

with test_tabs

// What the page shows after one long press on a control, in a browser of its own.
fn after_holding(control: Str, key: Str, repeats: Int) -> (Text, Int) {
  tab = open_tab("/", browser: "held {repeats}")
  tab.set_frame_rate(2)
  enter(tab, 3)
  if control != "Use tape A next" { tape(tab, "Rose", "Fern") }
  tab.focus(control)
  tab.key_down(key)
  for _ in 0..repeats { tab.key_repeat(key) }
  tab.key_up(key)
  (tab.screen(), tab.count(css(".splash")))
}

test "holding a key on a control does just what pressing it does" {
  set_time_limit(120s)
  control = each("Rose", "Use tape A next", "Flip tape A", "Throw paint")
  key = each("enter", "space")
  expect after_holding(control, key, 1) == after_holding(control, key, 0)
}

// The last room has the most tapes. The focus is left on its last wall.
fn open_taped_orchard() -> BrowserTab {
  tab = open_room(9)
  for wall in 1..8 by 2 { tape(tab, "Wall {wall}", "Wall {wall + 1}") }
  tab
}

test "on a small laptop, the button that folds doesn't hide the switch that has the focus" {
  tab = open_taped_orchard()
  tab.resize(1280, 600)
  for _ in 0..5 { tab.press("tab") }
  expect tab.is_focused("Flip tape C")
  expect not tab.bounding_box("Flip tape C").overlaps(tab.bounding_box("Fold the paper model"))
}

test "in a window of any height, Tab brings each of the notebook's controls into plain sight" {
  set_time_limit(120s)
  (width, height) = each((1280, 640), (1280, 560), (900, 440), (667, 320), (360, 640))
  tab = open_taped_orchard()
  tab.resize(width, height)
  tab.focus("Start over")

  // There are eight walls, and then a switch and a button for each of four tapes.
  for _ in 0..16 {
    tab.press("tab")
    focused = tab.bounding_box(css(".notebook :focus"))
    middle = focused.y + focused.height / 2.0
    expect max(tab.bounding_box(css(".notebook")).y, 0.0) < middle < F64(height)
    expect not focused.overlaps(tab.bounding_box("Fold the paper model"))
  }
}

// Whether she has neither thrown paint nor raised her sleeve to wave.
fn is_at_rest(tab: BrowserTab) -> Bool {
  wait(600ms)
  tab.count(css(".splash")) == 0 and not sees_coat(tab, 105.0, 690.0)
}

test "F and E do nothing with Ctrl, Alt or Meta down, or behind any dialog" {
  set_time_limit(120s)
  tab = open_room(3)
  tape(tab, "Rose", "Fern")
  for keys in ["ctrl+f", "ctrl+e", "alt+f", "alt+e", "meta+f", "meta+e"] { tab.press(keys) }
  expect is_at_rest(tab)
  for opener in dialog_openers {
    tab.click(opener)
    for key in ["f", "e"] { tab.press(key) }

    // This takes the focus off the dialog's button.
    tab.click(css("dialog h2"))
    for key in ["f", "e"] { tab.press(key) }
    expect is_at_rest(tab)
    tab.press("escape")
  }

  tab.press(each("f", "e"))
  expect not is_at_rest(tab)
}

test "keys do nothing while the help is open" {
  tab = open_room(1)
  tab.click("How to play")
  tab.press("f")
  tab.click("Got it")
  expect tab.count(css(".splash")) == 0
  tab.press("f")
  expect tab.count(css(".splash")) == 1
}

test "holding F throws one splash" {
  tab = open_room(3)
  tab.key_down("f")
  for _ in 0..3 { tab.key_repeat("f") }
  tab.key_up("f")
  expect tab.count(css(".splash")) == 1
}

// Presses Tab until the control has the focus, and then this key.
fn reach_and_press(tab: BrowserTab, control: Str, key: Str = "enter") {
  for _ in 0..60 {
    if tab.is_focused(control) { break }
    tab.press("tab")
  }

  expect tab.is_focused(control)
  tab.press(key)
}

test "Tab, Enter and Space are enough to build a room, copy its link, play it and ask for another" {
  set_time_limit(240s)
  tab = open_link("/")
  tab.set_frame_rate(1)
  for control in ["Build a room", "Room 2's floor", "Rose", "Fern"] {
    reach_and_press(tab, control)
  }

  for control in ["Flip tape A", "Show me on the plan"] { reach_and_press(tab, control, "space") }
  for control in ["Copy", "Play it"] { reach_and_press(tab, control) }
  expect tab.is_visible("Parts Unknown") and tab.copied()?.ends_with(tab.address()) == true
  tab.press("f")
  expect tab.count(css(".splash")) == 1 and tab.count(css(".you")) == 1
  built = tab.address()
  tab.press_in("Surprise me", "enter")
  reach_and_press(tab, "Middling")
  expect tab.address() != built
    and tab.is_visible("Parts Unknown")
    and tab.is_focused("Surprise me")
}

test "Escape declines to remove a room, and leaves the list open" {
  tab = open_link("/#room=tjwpcqgjbwmw")
  tab.click("My rooms")
  tab.press_in("Remove room tjwpcqgjbwmw", "enter")
  tab.press("escape")
  expect tab.count(css("dialog")) == 1 and tab.is_focused("Remove room tjwpcqgjbwmw")
}
