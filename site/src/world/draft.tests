import ../rules/room { Seam }

test "whatever tapes were saved, a draft makes a room that its own tapes are right for" (
  floor: FloorIndex,
  picks: List<(Label, u8, u8, Bool)>,
) {
  tapes = picks.map(((label, first, second, is_flipped)) => Tape {
    label,
    seam: Seam { first: first % 9, second: second % 9, is_flipped },
  })

  draft = Draft { floor, tapes }
  expect draft.answer().is_right_for(draft.design().room)
}
