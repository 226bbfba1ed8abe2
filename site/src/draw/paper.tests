import vectors { vec2 }
import ../rules/floor { Point }
import ../rules/room { Seam }
import ../rules/samples { is_close, plain }
import ../world/levels { levels }

test "threads run across just the seam that's closing, and cross over if she has flipped it" {
  is_flipped = each(false, true)
  sheet = Sheet(levels[3].floor)
  east_to_west = Tape { label: :a, seam: Seam { first: 1, second: 3, is_flipped } }
  paper = Paper { sheet, tapes: [Tape { label: :b, seam: plain(0, 2) }, east_to_west], tints: [] }
  var threads = 0
  for piece in pieces(paper, 1.5) {
    :thread(from, to, label) = piece else continue
    Point { x, y } = sheet.points[from]
    expect label == :a and is_close(sheet.points[to], vec2(-x, if is_flipped { -y } else { y }))
    threads += 1
  }

  expect threads == sheet.rim(1).size
}
