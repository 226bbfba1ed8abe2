import ../rules/answer { Tape }
import ../rules/samples { flipped, plain }
import ../world/levels { levels }

// The fourth room's own seams are plain(0, 2) and flipped(1, 3).
test "the model shuts her own seams in her own order, whether or not they're the room's" {
  seams =
    each([flipped(3, 1), plain(0, 2)], [plain(1, 3), plain(0, 2)], [plain(0, 1), flipped(2, 3)])
  level = levels[3]
  var answer = Answer(level.floor.room.walls)
  expect answer.stick(Tape { label: :b, seam: seams[0] })
  expect answer.stick(Tape { label: :a, seam: seams[1] })
  var folding = folding_for(level, answer)
  for progress in 0..=2 {
    spots = folding.shape_at(F64(progress))
    for index, seam in seams {
      stitches = Sheet(level.floor).stitches(seam)
      is_shut = stitches.all(((one, other)) => (spots[one] - spots[other]).length() < 0.1)
      expect is_shut == (index < progress)
    }
  }
}
