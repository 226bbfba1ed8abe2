// Whatever she does in the workshop, her draft follows a plain model of README.md's rules.
import random
import test_tabs { BrowserTab, css }
import ../player { open_workshop, tape }
import ../rules/answer { Label }
import ../world/draft { lengths }
import ../world/level { Wash }

with test_tabs

data Strip { label: Label, one: Int, other: Int, is_flipped: Bool }
data Model { floor: Int, strips: List<Strip> = [] }

fn Strip.is_on(self, walls: [Int]) -> Bool { walls.has(@one) or walls.has(@other) }

fn Model.can_join(self, one: Int, other: Int) -> Bool {
  length = lengths[@floor].get(one)
  length is not none and length == lengths[@floor].get(other)
}

fn Model.on_plan(self) -> List<Strip> { @strips.filter(it => @can_join(it.one, it.other)) }

fn Model.join(edit self, one: Int, other: Int) {
  if not @can_join(one, other) { return }
  staying = @on_plan().filter(it => not it.is_on([one, other]))
  label =
    Label.all.first_where(free => staying.all(it => it.label != free)) else panic("one's free")
  is_flipped = @strips.any(it => it.is_flipped and it.is_on([one]) and it.is_on([other]))
  @strips.retain(it => it.label != label and not it.is_on([one, other]))
  @strips.push(Strip { label, one, other, is_flipped })
}

fn Model.expect_shown_in(self, tab: BrowserTab) {
  by_letter = @strips.sorted_by(it => Int(it.label))
  shown = by_letter.filter(it => @can_join(it.one, it.other))
  expect tab.texts(css(".panel li:has(.pair)")) == shown.map(it => {
    "{it.label.letter} {Wash.all[it.one].title} to {Wash.all[it.other].title} Flip"
  })

  // The ribbons are in the order of folding.
  expect tab.count(css(".ribbon")) == shown.size
  for at, it in @on_plan() {
    expect tab.attribute(css(".ribbon:nth-of-type({at + 1})"), "fill") == it.label.color
    expect tab.is_checked("Flip tape {it.label.letter}") == it.is_flipped
  }

  note = tab.texts(css(".set-aside")).join("").replace(",", "")
  expect Label.all.filter(label => note.contains(" {label.letter} "))
    == by_letter.filter(it => not shown.has(it)).map(it => it.label)
}

type Step = join | flip | peel | choose_floor | switch | reload

fn take_step(tab: BrowserTab, edit model: Model, step: Step, edit dice: random.Rng) {
  var walls = List.filled_by(lengths[model.floor].size, wall => wall), plan = model.on_plan()
  dice.shuffle(edit walls)
  dice.shuffle(edit plan)
  match (step, plan.first()?.label) {
    (:flip, some(label)) => {
      tab.click("Flip tape {label.letter}")
      for edit it in model.strips {
        if it.label == label { it.is_flipped = not it.is_flipped }
      }
    }
    (:peel, some(label)) => {
      tab.click("Peel off tape {label.letter}")
      model.strips.retain(it => it.label != label)
    }
    (:join | :flip | :peel, _) => join(tab, edit model, walls[0], walls[1])
    (:choose_floor, _) => choose_floor(tab, edit model, dice.below(8))
    (:switch, _) => tab.click("Bars")
    (:reload, _) => tab.reload()
  }
}

fn join(tab: BrowserTab, edit model: Model, one: Int, other: Int) {
  tape(tab, Wash.all[one].title, Wash.all[other].title)

  // A pair that's refused leaves its first wall picked.
  tab.press("escape")
  model.join(one, other)
}

fn choose_floor(tab: BrowserTab, edit model: Model, floor: Int) {
  tab.click("Room {floor + 1}'s floor")
  model.floor = floor
}

// A session takes seconds in Chromium, so there's one for each smaller floor. She brings it four
// tapes, takes every kind of step in an order that's drawn at random, and goes back to see them
// all.
test "a tape leaves the draft only when it's peeled, or a new one takes its letter or a wall" {
  set_time_limit(240s)
  floor = each(0..8)
  var dice = random.new(u64(floor)), walls = List.filled_by(8, wall => wall)
  var steps = Step.all[..] + [Step.join, Step.flip], model = Model { floor: 8 }
  dice.shuffle(edit walls)
  dice.shuffle(edit steps)

  tab = open_workshop(9)
  for pair in walls.chunks(2) { join(tab, edit model, pair[0], pair[1]) }
  choose_floor(tab, edit model, floor)
  for step in steps {
    take_step(tab, edit model, step, edit dice)
    model.expect_shown_in(tab)
  }

  choose_floor(tab, edit model, 8)
  model.expect_shown_in(tab)
}
