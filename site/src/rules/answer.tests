import ./samples { flipped, klein_bottle, oblong, plain, square }

fn answer_of(walls: [Wall], tapes: [(Label, Seam)]) -> Answer {
  var answer = Answer(walls)
  for (label, seam) in tapes { expect answer.stick(Tape { label, seam }) }
  answer
}

test "any labels, order and direction of the right seams are right" {
  (one, other) = (each(Label.all), each(Label.all))
  if one == other { return }
  tapes = [(one, each(plain(0, 2), plain(2, 0))), (other, each(flipped(1, 3), flipped(3, 1)))]
  expect answer_of(square(), tapes).is_right_for(klein_bottle())
  expect answer_of(square(), tapes.reversed()).is_right_for(klein_bottle())
}

test "just one of a square's twelve answers is right" {
  var right = List<(Seam, Seam)>()
  for (a, b, c) in [(1, 2, 3), (2, 1, 3), (3, 1, 2)] {
    for one in [plain(0, a), flipped(0, a)] {
      for other in [plain(b, c), flipped(b, c)] {
        answer = answer_of(square(), [(:a, one), (:b, other)])
        expect answer.as_room() is not none
        if answer.is_right_for(klein_bottle()) { right.push((one, other)) }
      }
    }
  }

  expect right == [(plain(0, 2), flipped(1, 3))]
}

test "an empty or unfinished answer isn't right, and makes no room" {
  for answer in [Answer(square()), answer_of(square(), [(:a, plain(0, 2))])] {
    expect not answer.is_right_for(klein_bottle())
    expect answer.as_room() is none
  }
}

test "a tape replaces those that have its label or one of its walls" {
  by_wall = answer_of(square(), [(:a, plain(0, 2)), (:b, plain(1, 3)), (:c, plain(2, 3))])
  expect by_wall.tapes == [Tape { label: :c, seam: plain(2, 3) }]
  by_label = answer_of(square(), [(:a, plain(0, 2)), (:a, plain(1, 3))])
  expect by_label.tapes == [Tape { label: :a, seam: plain(1, 3) }]
}

test "a tape between unequal walls is refused, and the others stay" {
  var answer = answer_of(oblong(), [(:a, plain(0, 2))])
  expect not answer.stick(Tape { label: :b, seam: plain(0, 1) })
  expect answer.tapes == [Tape { label: :a, seam: plain(0, 2) }]
}

test "flipping and peeling change only the tape that's named" {
  var answer = answer_of(square(), [(:a, plain(0, 2)), (:b, plain(1, 3))])
  expect answer.retape(:set_flipped(:b, true))
  expect answer.tapes.map(tape => tape.seam) == [plain(0, 2), flipped(1, 3)]
  expect answer.retape(:peel(:a))
  expect answer.tapes == [Tape { label: :b, seam: flipped(1, 3) }]
}
