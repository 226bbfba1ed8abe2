// Steps that the page's tests share.
import test_tabs { BrowserTab, TestColor, becomes_true, css, open_tab, wait }
import ./draw/color { Color }
import ./rules/answer { Label }
import ./world/levels { levels }
import ./world/paint { Pigment }

// In a test's window, the view is 940 pixels wide and 740 high.
pub fn room_view() -> Text { css("#view") }

pub fn open_room(number: Int) -> BrowserTab {
  tab = open_tab("/")
  tab.set_frame_rate(10)
  enter(tab, number)
  tab
}

pub fn open_link(address: Str, browser: Str = "tab") -> BrowserTab {
  tab = open_tab(address, browser)
  tab.set_frame_rate(10)
  wait(300ms)
  tab
}

// The workshop, on the floor of this room.
pub fn open_workshop(number: Int) -> BrowserTab {
  tab = open_link("/")
  tab.click("Build a room")
  tab.click("Room {number}'s floor")
  wait(300ms)
  tab
}

pub fn enter(tab: BrowserTab, number: Int) {
  tab.click(css(".rooms button", text: "{number}"))
  wait(300ms)
}

// Holds a key, and then waits for her to come to rest.
pub fn hold(tab: BrowserTab, key: Str, time: Duration) {
  tab.key_down(key)
  wait(time)
  tab.key_up(key)
  wait(400ms)
}

pub fn pixel(tab: BrowserTab, x: F64, y: F64) -> TestColor { tab.color_at(room_view(), x, y) }

// No wall is as red as her coat, even through the haze.
pub fn sees_coat(tab: BrowserTab, x: F64, y: F64) -> Bool {
  color = pixel(tab, x, y)
  color.r > 2 * color.g and color.b >= color.g
}

pub fn tape(tab: BrowserTab, one: Str, other: Str) {
  tab.click(one)
  tab.click(other)
}

// Opens the paper model, and skips to the end of its folding.
pub fn fold_at_once(tab: BrowserTab) {
  tab.click("Fold the paper model")
  tab.type("Folding", "100")
  expect becomes_true(5s, () => tab.count(css(".outcome p")) > 0)
}

// Folds an answer that has the room's own pairs, in its order, but every flip wrong.
pub fn open_wrong_model(number: Int) -> BrowserTab {
  (tab, level) = (open_room(number), levels[number - 1])

  // This keeps the model from turning on its stand.
  tab.set_reduced_motion(true)
  for index, seam in level.floor.room.seams {
    tape(tab, level.wall_name(seam.first), level.wall_name(seam.second))
    if not seam.is_flipped { tab.click("Flip tape {Label.all[index].letter}") }
  }

  fold_at_once(tab)
  tab
}

// The codes in My rooms, from the top.
pub fn listed_rooms(tab: BrowserTab) -> List<Text> {
  tab.click("My rooms")
  codes = tab.texts(css(".my-rooms small")).map(line => Text(line[line.size - 12..]))
  tab.click("Close")
  codes
}

// The color of the drop on the button that throws.
pub fn next_paint(tab: BrowserTab) -> Pigment? {
  style = try tab.attribute(css(".drop"), "style")
  Pigment.all.first_where(pigment => {
    Color { red, green, blue } = Color(pigment.color)
    style.contains("rgb({red}, {green}, {blue})")
  })
}
