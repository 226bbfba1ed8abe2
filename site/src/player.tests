// What the page's tests share: ways to open it, steps that she takes, and readings of what it
// shows.
import test_tabs { BrowserTab, TestColor, becomes_true, css, open_tab, wait }
import ./draw/color { Color }
import ./rules/answer { Label }
import ./rules/room { Seam }
import ./world/level { Level }
import ./world/levels { levels }
import ./world/paint { Pigment }

// In a test's window, the view is 940 pixels wide and 740 high.
pub fn room_view() -> Text { css("#view") }

// The button that opens each dialog. The question before a room is removed opens only over My
// rooms.
pub const dialog_openers = ["How to play", "Surprise me", "My rooms", "Fold the paper model"]

pub fn open_room(number: Int) -> BrowserTab {
  tab = open_tab("/")
  tab.set_frame_rate(10)
  enter(tab, number)
  tab
}

pub fn open_link(address: Str, browser: Str = "tab") -> BrowserTab {
  tab = open_tab(address, browser)
  tab.set_frame_rate(10)
  wait(300ms)
  tab
}

// The workshop, on the floor of this room.
pub fn open_workshop(number: Int) -> BrowserTab {
  tab = open_link("/")
  tab.click("Build a room")
  tab.click("Room {number}'s floor")
  wait(300ms)
  tab
}

// Folds an answer that has the room's own pairs, in its order, but every flip wrong.
pub fn open_wrong_model(number: Int) -> BrowserTab {
  (tab, level) = (open_room(number), levels[number - 1])

  // This keeps the model from turning on its stand.
  tab.set_reduced_motion(true)
  tape_seams(tab, level, level.floor.room.seams.map(it => Seam {
    ..it,
    is_flipped: not it.is_flipped,
  }))

  fold_at_once(tab)
  tab
}

pub fn enter(tab: BrowserTab, number: Int) {
  tab.click(css(".rooms button", text: "{number}"))
  wait(300ms)
}

// Holds a key, and then waits for her to come to rest.
pub fn hold(tab: BrowserTab, key: Str, time: Duration) {
  tab.key_down(key)
  wait(time)
  tab.key_up(key)
  wait(400ms)
}

pub fn click_at(tab: BrowserTab, target: Str, x: F64, y: F64) {
  tab.point_at(target, x, y)
  tab.pointer_down()
  tab.pointer_up()
}

pub fn drag(tab: BrowserTab, target: Str, from: (F64, F64), to: (F64, F64)) {
  tab.point_at(target, from.0, from.1)
  tab.pointer_down()
  tab.point_at(target, to.0, to.1)
  tab.pointer_up()
}

// A drag down the whole view is 5 m.
pub fn walk_ahead(tab: BrowserTab, meters: F64) {
  drag(tab, room_view(), (470.0, 10.0), (470.0, 10.0 + meters * 148.0))
}

pub fn tape(tab: BrowserTab, one: Str, other: Str) {
  tab.click(one)
  tab.click(other)
}

pub fn tape_pairs(tab: BrowserTab, pairs: [(Str, Str)]) {
  for (one, other) in pairs { tape(tab, one, other) }
}

// Tapes these seams on a bare plan, as A, B and so on.
pub fn tape_seams(tab: BrowserTab, level: Level, seams: [Seam]) {
  for index, seam in seams {
    tape(tab, level.wall_name(seam.first), level.wall_name(seam.second))
    if seam.is_flipped { tab.click("Flip tape {Label.all[index].letter}") }
  }
}

// Opens the paper model, and skips to the end of its folding.
pub fn fold_at_once(tab: BrowserTab) {
  tab.click("Fold the paper model")
  tab.type("Folding", "100")
  expect becomes_true(5s, () => tab.count(css(".outcome p")) > 0)
}

// Opens the paper model, and leaves without waiting to see it fold.
pub fn fold_and_escape(tab: BrowserTab) {
  tab.click("Fold the paper model")
  tab.press("escape")
}

pub fn pixel(tab: BrowserTab, x: F64, y: F64) -> TestColor { tab.color_at(room_view(), x, y) }

// No wall is as red as her coat, even through the haze.
pub fn sees_coat(tab: BrowserTab, x: F64, y: F64) -> Bool {
  color = pixel(tab, x, y)
  color.r > 2 * color.g and color.b >= color.g
}

pub fn is_mirrored(tab: BrowserTab) -> Bool { tab.name_of(room_view()) != "The room" }

// Where the plan shows her, and which way she faces.
pub fn her_place(tab: BrowserTab) -> Text? { tab.attribute(css(".you"), "transform") }

// The line under the plan.
pub fn prompt_in(tab: BrowserTab) -> Text { tab.texts(css(".prompt")).join("") }

// The list of tapes under the plan.
pub fn rows(tab: BrowserTab) -> List<Text> { tab.texts(css(".panel li")) }

// Whether each of these tapes has Flip switched on.
pub fn flips(tab: BrowserTab, letters: [Str]) -> List<Bool> {
  letters.map(letter => tab.is_checked("Flip tape {letter}"))
}

pub fn link_in(tab: BrowserTab) -> Text { tab.value("Link to this room") }

// What the open model says of each seam, and of them all.
pub fn marks(tab: BrowserTab) -> List<Text> { tab.texts(css(".findings li > :last-child")) }
pub fn headline(tab: BrowserTab) -> Text { tab.texts(css(".outcome h2")).join("") }

// Folds the draft, reads what it makes, and goes back to the workshop.
pub fn folded_headline(tab: BrowserTab) -> Text {
  tab.set_reduced_motion(true)
  fold_at_once(tab)
  shown = headline(tab)
  tab.click("Back to the workshop")
  shown
}

// The color of the drop on the button that throws.
pub fn next_paint(tab: BrowserTab) -> Pigment {
  style = tab.attribute(css(".drop"), "style") else panic("the drop has no color")
  Pigment.all.first_where(pigment => {
    Color { red, green, blue } = Color(pigment.color)
    style.contains("rgb({red}, {green}, {blue})")
  }) else panic("the drop isn't the color of any paint")
}

// All that the page shows of her work in a room. A splash is given by its color and its place.
pub data Work {
  rows: List<Text>,
  ribbons: List<Text?>,
  splashes: List<(Text?, Text?)>,
  next_paint: Pigment,
  is_solved: Bool,
}

pub fn work_in(tab: BrowserTab) -> Work {
  Work {
    rows: rows(tab),
    ribbons: every_one(tab, ".ribbon").map(ribbon => tab.attribute(ribbon, "d")),
    splashes: every_one(tab, ".splash")
      .map(splash => (tab.attribute(splash, "fill"), tab.attribute(splash, "transform"))),
    next_paint: next_paint(tab),
    is_solved: tab.is_visible("A new room, solved") or tab.count(css(".solved[aria-current]")) == 1,
  }
}

// How many tapes and splashes there are.
pub fn Work.counts(self) -> (Int, Int) { (@ribbons.size, @splashes.size) }

// A target for each of the plan's ribbons or splashes.
fn every_one(tab: BrowserTab, selector: Str) -> List<Text> {
  List.filled_by(tab.count(css(selector)), index => css("{selector}:nth-of-type({index + 1})"))
}

// The codes in My rooms, from the top.
pub fn listed_rooms(tab: BrowserTab) -> List<Text> {
  tab.click("My rooms")
  codes = tab.texts(css(".my-rooms small")).map(line => Text(line[line.size - 12..]))
  tab.click("Close")
  codes
}
