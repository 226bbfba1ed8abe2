// What someone who has only a keyboard needs from every control.
import test_tabs { BrowserTab, css, open_tab, wait }
import ./player { enter, open_room, sees_coat, tape }

with test_tabs

// What the page shows after one long press on a control, in a browser of its own.
fn after_holding(control: Str, key: Str, repeats: Int) -> (Text, Int) {
  tab = open_tab("/", browser: "held {repeats}")
  tab.set_frame_rate(2)
  enter(tab, 3)
  if control != "Use tape A next" { tape(tab, "Rose", "Fern") }
  tab.focus(control)
  tab.key_down(key)
  for _ in 0..repeats { tab.key_repeat(key) }
  tab.key_up(key)
  (tab.screen(), tab.count(css(".splash")))
}

test "holding a key on a control does just what pressing it does" {
  set_time_limit(120s)
  control = each("Rose", "Use tape A next", "Flip tape A", "Throw paint")
  key = each("enter", "space")
  expect after_holding(control, key, 1) == after_holding(control, key, 0)
}

// The last room has the most tapes. The focus is left on its last wall.
fn open_taped_orchard() -> BrowserTab {
  tab = open_room(9)
  for wall in 1..8 by 2 { tape(tab, "Wall {wall}", "Wall {wall + 1}") }
  tab
}

test "on a small laptop, the button that folds doesn't hide the switch that has the focus" {
  tab = open_taped_orchard()
  tab.resize(1280, 600)
  for _ in 0..5 { tab.press("tab") }
  expect tab.is_focused("Flip tape C")
  expect not tab.bounding_box("Flip tape C").overlaps(tab.bounding_box("Fold the paper model"))
}

test "in a window of any height, Tab brings each of the notebook's controls into plain sight" {
  set_time_limit(120s)
  (width, height) = each((1280, 640), (1280, 560), (900, 440), (667, 320), (360, 640))
  tab = open_taped_orchard()
  tab.resize(width, height)
  tab.focus("Start over")

  // There are eight walls, and then a switch and a button for each of four tapes.
  for _ in 0..16 {
    tab.press("tab")
    focused = tab.bounding_box(css(".notebook :focus"))
    middle = focused.y + focused.height / 2.0
    expect max(tab.bounding_box(css(".notebook")).y, 0.0) < middle < F64(height)
    expect not focused.overlaps(tab.bounding_box("Fold the paper model"))
  }
}

// Whether she has neither thrown paint nor raised her sleeve to wave.
fn is_at_rest(tab: BrowserTab) -> Bool {
  wait(600ms)
  tab.count(css(".splash")) == 0 and not sees_coat(tab, 105.0, 690.0)
}

test "F and E do nothing with Ctrl, Alt or Meta down, or behind either dialog" {
  set_time_limit(120s)
  tab = open_room(3)
  tape(tab, "Rose", "Fern")
  for keys in ["ctrl+f", "ctrl+e", "alt+f", "alt+e", "meta+f", "meta+e"] { tab.press(keys) }
  expect is_at_rest(tab)
  for opener in ["How to play", "Fold the paper model"] {
    tab.click(opener)
    for key in ["f", "e"] { tab.press(key) }

    // This takes the focus off the dialog's button.
    tab.click(css("dialog h2"))
    for key in ["f", "e"] { tab.press(key) }
    expect is_at_rest(tab)
    tab.press("escape")
  }

  tab.press(each("f", "e"))
  expect not is_at_rest(tab)
}

test "holding F throws one splash" {
  tab = open_room(3)
  tab.key_down("f")
  for _ in 0..3 { tab.key_repeat("f") }
  tab.key_up("f")
  expect tab.count(css(".splash")) == 1
}
