// What the dialog says of a folded model, and how that is laid out.
import test_tabs { BoundingBox, BrowserTab, css, role, wait }
import ../player { fold_at_once, headline, marks, open_room, open_workshop, open_wrong_model, tape }

with test_tabs

test "the model can be folded once every doorway is taped, and tests each seam in its turn" {
  set_time_limit(120s)
  tab = open_room(2)
  tab.click("Use tape B next")
  tape(tab, "Fern", "Gold")
  expect tab.is_disabled("Fold the paper model")
  tape(tab, "Rose", "Plum")
  tab.click("Fold the paper model")
  expect marks(tab) == ["…", "…"]
  wait(3s)
  expect marks(tab) == ["Right", "…"] and headline(tab) == "Matching up the seams…"
  wait(3s)
  expect marks(tab) == ["Right", "Right"] and headline(tab) == "You've been walking on a sphere."
}

test "the right walls with a missing flip are wrong, until she mends it" {
  set_time_limit(120s)
  tab = open_room(4)
  tape(tab, "Rose", "Fern")
  tape(tab, "Gold", "Plum")
  fold_at_once(tab)
  expect marks(tab) == ["Right", "Wrong"] and headline(tab) == "That's some other room."
  expect tab.has_text(css(".outcome"), "into a torus,")
  expect tab.texts(css("figcaption")) == ["Gold in the room", "Gold in your model"]
  tab.press("escape")
  tab.click("Flip tape B")
  fold_at_once(tab)
  expect tab.texts(css(".findings .pair")) == ["Rose to Fern", "Gold to Plum, flipped"]
  expect headline(tab) == "You've been walking on a Klein bottle."
  expect tab.count(css("figcaption")) == 0
}

test "unfolded, the paper has the walls where the plan does, and the verdict stays" {
  tab = open_room(3)

  // This keeps the model from turning on its stand.
  tab.set_reduced_motion(true)
  tape(tab, "Rose", "Fern")
  fold_at_once(tab)
  tab.type("Folding", "0")
  wait(200ms)
  (north, south) =
    (tab.color_at(css("#model"), 328.0, 242.0), tab.color_at(css("#model"), 328.0, 476.0))
  expect north.g > north.r and south.r > south.g
  expect marks(tab) == ["Wrong"]
}

// She stands 0.25 m left of the doorway's middle, so a flip puts her copy 33 pixels of 360 to the
// right.
test "a wrong answer is shown beside the real view through that doorway" {
  tab = open_room(3)
  tape(tab, "Fern", "Rose")
  fold_at_once(tab)
  (real, modeled) = (css("figure:first-child canvas"), css("figure:last-child canvas"))
  expect tab.texts(css("figcaption")) == ["Fern in the room", "Fern in your model"]
  expect has_coat_at(tab, real, 213.0) and not has_coat_at(tab, modeled, 213.0)
  expect has_coat_at(tab, modeled, 180.0) and not has_coat_at(tab, real, 180.0)

  // Through Fern, the far wall is Fern again. Through Rose, it would be pink.
  for postcard in [real, modeled] {
    scale = tab.bounding_box(postcard).width / 360.0
    far_wall = tab.color_at(postcard, 112.0 * scale, 115.0 * scale)
    expect far_wall.g > far_wall.r
  }
}

test "the doorway that's shown is one that she got wrong, even between two that she got right" {
  set_time_limit(120s)
  tab = open_room(1)
  tape(tab, "Rose", "Plum")
  tape(tab, "Rust", "Gold")
  tape(tab, "Fern", "Blue")
  tab.click("Flip tape B")
  fold_at_once(tab)
  expect marks(tab) == ["Right", "Wrong", "Right"]
  expect tab.texts(css("figcaption")) == ["Rust in the room", "Rust in your model"]
}

fn has_coat_at(tab: BrowserTab, postcard: Str, x: F64) -> Bool {
  scale = tab.bounding_box(postcard).width / 360.0
  color = tab.color_at(postcard, x * scale, 234.0 * scale)
  color.r > 2 * color.g
}

test "the right answer to the third room ends as a band, with a hole in the middle" {
  tab = open_room(3)
  tape(tab, "Rose", "Fern")
  tab.click("Flip tape A")
  fold_at_once(tab)
  opacities = [130.0, 328.0, 526.0].map(x => tab.color_at(css("#model"), x, 353.0).a)
  expect opacities == [255, 0, 255]
}

test "the verdict is on the answer that she folded, even if another tab changes the tapes" {
  set_time_limit(120s)
  (tab, other) = (open_room(3), open_room(3))
  tape(tab, "Rose", "Fern")
  fold_at_once(tab)
  other.click(each("Flip tape A", "Peel off tape A"))
  expect marks(tab) == ["Wrong"] and headline(tab) == "That's some other room."
}

test "in a 1280 by 800 window, both pictures of a doorway are large enough to compare" {
  set_time_limit(120s)
  tab = open_room(4)
  tape(tab, "Rose", "Fern")
  tape(tab, "Gold", "Plum")
  fold_at_once(tab)
  for picture in ["Gold in the room", "Gold in your model"] {
    expect tab.bounding_box(role(:img, picture)).width >= 260.0
  }
}

fn lies_within(inner: BoundingBox, outer: BoundingBox) -> Bool {
  fits_across = outer.x <= inner.x and inner.x + inner.width <= outer.x + outer.width
  fits_across and outer.y <= inner.y and inner.y + inner.height <= outer.y + outer.height
}

fn expect_apart(tab: BrowserTab, selector: Str) {
  boxes = tab.bounding_boxes(css(selector))
  for index, box in boxes { expect not boxes[..index].any(other => other.overlaps(box)) }
}

// The dialog is in the window, and nothing in it lies over anything else or sticks out sideways.
fn expect_tidy(tab: BrowserTab, width: Int, height: Int) {
  whole_window = BoundingBox { x: 0.0, y: 0.0, width: F64(width), height: F64(height) }
  frame = tab.bounding_box(css(".verdict"))
  expect lies_within(frame, whole_window)
  parts = "#model, .scrubber, .findings, .choices button"
  expect tab.bounding_boxes(css(parts)).all(box => lies_within(box, frame))
  expect_apart(tab, parts)
  expect_apart(tab, ".findings :is(.eyebrow, li > *, .outcome > *, canvas, figcaption)")
  expect not tab.overflows_horizontally(css(".verdict, .findings"))
}

// Whether the findings' matches can be seen whole, as they're scrolled now.
fn shows_whole(tab: BrowserTab, selector: Str) -> Bool {
  panel = tab.bounding_box(css(".findings"))
  tab.bounding_boxes(css(".findings {selector}")).all(box => lies_within(box, panel))
}

test "in every room, a wrong answer fits a 1280 by 800 window, and can all be read on a phone" {
  set_time_limit(240s)
  tab = open_wrong_model(each(1..=9))
  expect tab.bounding_boxes(css("figure canvas")).all(box => box.width >= 260.0)
  expect shows_whole(tab, "> *")
  expect_tidy(tab, 1280, 800)

  // A large phone needs no scrolling either.
  tab.resize(390, 844)
  expect shows_whole(tab, "> *")
  expect_tidy(tab, 390, 844)

  for (width, height) in [(360, 640), (320, 568), (844, 390), (667, 320)] {
    tab.resize(width, height)
    tab.scroll_by(css(".findings"), 0.0, -1000.0)
    expect_tidy(tab, width, height)
    expect shows_whole(tab, "li")
    tab.scroll_by(css(".findings"), 0.0, 1000.0)
    expect shows_whole(tab, "figure")
  }
}

// The model's opacity at its left, in its middle and at its right.
fn opacities_across(tab: BrowserTab) -> List<Int> {
  [130.0, 328.0, 526.0].map(x => tab.color_at(css("#model"), x, 353.0).a)
}

test "a fold in the workshop settles into its surface and explains it, and judges nothing" {
  set_time_limit(120s)
  tab = open_workshop(2)
  tab.set_reduced_motion(true)
  tape(tab, "Rose", "Fern")
  tab.click("Flip tape A")
  fold_at_once(tab)
  expect tab.texts(css(".outcome > *")) == [
    "Your tapes make a Möbius strip.",
    "It's a band with a half twist, so it has just one side, and one edge of solid stone.",
  ]

  expect marks(tab) == ["Shut"] and opacities_across(tab) == [255, 0, 255]
  expect tab.texts(css(".verdict .choices button")) == ["Back to the workshop"]
  expect tab.stored(:local, "progress") is none
}

test "the third floor folds into a tube, and with a second seam into a doughnut with a hole" {
  set_time_limit(120s)
  tab = open_workshop(3)
  tab.set_reduced_motion(true)
  tape(tab, "Gold", "Plum")
  fold_at_once(tab)
  expect headline(tab) == "Your tapes make a tube."

  // It lies on the diagonal, from the bottom left.
  places = [(150.0, 520.0), (328.0, 353.0), (500.0, 200.0), (150.0, 200.0), (500.0, 520.0)]
  expect places.map(((x, y)) => tab.color_at(css("#model"), x, y).a) == [255, 255, 255, 0, 0]
  tab.press("escape")
  tape(tab, "Rose", "Fern")
  fold_at_once(tab)
  expect headline(tab) == "Your tapes make a torus." and opacities_across(tab) == [255, 0, 255]
}

test "folding one of the nine's own joins in the workshop doesn't solve it, whatever happens meanwhile" {
  set_time_limit(120s)
  (tab, other) = (open_workshop(3), open_workshop(3))
  tape(tab, "Rose", "Fern")
  tab.click("Flip tape A")
  fold_at_once(tab)
  other.click("Room 9's floor")
  expect headline(tab) == "Your tapes make a Möbius strip."
    and tab.stored(:local, "progress") is none
}
