import ../rules/room { Seam }
import ../rules/samples { flipped, plain }

test "whatever tapes were saved, a draft makes a room that its own tapes are right for" (
  floor: FloorIndex,
  picks: List<(Label, u8, u8, Bool)>,
) {
  tapes = picks.map(((label, first, second, is_flipped)) => Tape {
    label,
    seam: Seam { first: first % 9, second: second % 9, is_flipped },
  })

  draft = Draft { floor, tapes }
  expect draft.answer().is_right_for(draft.design().room)
  expect draft.labels().size == [3, 2, 2, 2, 3, 2, 2, 3, 4][floor]
  expect draft.answer().tapes.all(tape => draft.labels().has(tape.label))
}

test "a late letter takes the place of an unused one on a small floor" {
  (c, d) = (Tape { label: :c, seam: plain(1, 3) }, Tape { label: :d, seam: flipped(0, 2) })
  expect Draft { floor: 1 }.labels() == [Label.a, Label.b]
  expect Draft { floor: 1, tapes: [d] }.labels() == [Label.a, Label.d]
  expect Draft { floor: 1, tapes: [d, c] }.labels() == [Label.c, Label.d]
  expect Draft { floor: 7, tapes: [d] }.labels() == [Label.a, Label.b, Label.d]
}
