import ../rules/room { Seam }
import ../rules/samples { flipped, plain }

test "whatever tapes were saved, a draft makes a room that its own tapes are right for" (
  floor: FloorIndex,
  picks: List<(Label, u8, u8, Bool)>,
) {
  tapes = picks.map(((label, first, second, is_flipped)) => Tape {
    label,
    seam: Seam { first: first % 9, second: second % 9, is_flipped },
  })

  draft = Draft { floor, tapes }
  expect draft.answer().is_right_for(draft.design().room)
  expect draft.labels().size == [3, 2, 2, 2, 3, 2, 2, 3, 4][floor]
  expect draft.answer().tapes.all(tape => draft.labels().has(tape.label))
}

test "a late letter takes the place of an unused one on a small floor" {
  (c, d) = (Tape { label: :c, seam: plain(1, 3) }, Tape { label: :d, seam: flipped(0, 2) })
  expect Draft { floor: 1 }.labels() == [Label.a, Label.b]
  expect Draft { floor: 1, tapes: [d] }.labels() == [Label.a, Label.d]
  expect Draft { floor: 1, tapes: [d, c] }.labels() == [Label.c, Label.d]
  expect Draft { floor: 7, tapes: [d] }.labels() == [Label.a, Label.b, Label.d]
}

// These are the walls' lengths in centimeters, from Rose onward.
pub const lengths: List<List<Int>> = [
  [280, 400, 400, 280, 400, 400],
  [480, 480, 480, 480],
  [420, 500, 420, 500],
  [460, 460, 460, 460],
  [380, 380, 380, 380, 380, 380],
  [380, 380, 380, 380, 380],
  [480, 480, 480, 480],
  [320, 320, 320, 320, 320, 320],
  [280, 280, 280, 280, 280, 280, 280, 280],
]

test "through any run of floors, each tape is on the plan if it fits, and is set aside if not" (
  picks: List<(Label, u8, u8, Bool)>,
  floors: List<FloorIndex>,
) {
  var made = Answer(walls_to_tape(8))
  for (label, first, second, is_flipped) in picks {
    _ = made.stick(Tape { label, seam: Seam { first: first % 8, second: second % 8, is_flipped } })
  }

  var draft = Draft { floor: 8, tapes: made.tapes }
  for floor in floors + [8] {
    draft.choose_floor(floor)
    fitting = made.tapes.filter(tape => {
      length = lengths[floor].get(tape.seam.first)
      length is not none and length == lengths[floor].get(tape.seam.second)
    })

    others = made.tapes.filter(tape => not fitting.has(tape)).map(tape => tape.label)
    expect draft.answer().tapes == fitting
    expect draft.set_aside() == others.sorted_by(label => Int(label))
    expect draft.design().room.seams == fitting.map(tape => tape.seam)
  }
}

// Only a draft that was changed by hand has two tapes on one wall, and then the plan has the later.
test "a pair that's taped again takes its flip from the plan, and not from a tape that's hidden" {
  hidden = Tape { label: :a, seam: flipped(0, 2) }
  var draft = Draft { floor: 1, tapes: [hidden, Tape { label: :b, seam: plain(0, 1) }] }
  expect draft.retape(:join(:a, 0, 2))
  expect draft.tapes == [Tape { label: :a, seam: plain(0, 2) }]
}
