import vectors { vec2 }
import ../rules/pose { Pose }

test "a board reads from left to right, unless its reader is mirrored" {
  board = Board { position: vec2(0.0, 2.0), height: 1.0, facing: vec2(0.0, -1.0) }
  reader = Pose { position: vec2(0.0, 0.0), facing: vec2(0.0, 1.0) }
  expect reader.sees(board.at(0.5)) == vec2(0.5, 2.0)
  expect Pose { ..reader, is_mirrored: true }.sees(board.at(0.5)) == vec2(-0.5, 2.0)
}
