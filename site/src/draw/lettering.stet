// Paints words on upright boards. Each letter is placed in the room like any other shape, so
// nothing here has to know that a sign reads backward beyond a flipped seam.
import browser
import ../rules/floor { Point }
import ./color { Color }
import ./polygon { Polygon, above }
import ./scenery { band }
import ./stage { Stage }

const paper = Color("#fffaf0")
const ink = Color("#33283f")

// Letters are set at this many pixels, and then stretched to their place.
const font_size = 32.0
const smallest_legible_pixels = 3.0

// A board's middle, and the unit vector that points from it to whoever reads it.
pub data Board { position: Point, height: F64, facing: Point }

// Paints a framed board that fits the lines. `size` is a line's height in meters.
pub fn paint_board(stage: Stage, board: Board, lines: [Text], size: F64) {
  depth = stage.depth_of(board.position)
  half_width = size * ((lines.map(line => width_of(line)).max() else 0.0) / 2.0 + 0.4)
  half_height = size * (F64(lines.size) / 2.0 + 0.18)
  stage.fill(board.outline(half_width + 0.025, half_height + 0.025), ink, depth)
  stage.fill(board.outline(half_width, half_height), paper, depth)
  if size * stage.lens.scale(depth).abs() < smallest_legible_pixels { return }

  stage.pen.font = "bold {font_size}px Georgia, 'DejaVu Serif', serif"
  stage.pen.text_align = :center
  stage.pen.fill_style = stage.theme.seen(ink, depth).css()
  for row, line in lines {
    baseline = board.height + size * (F64(lines.size) / 2.0 - F64(row) - 0.85)
    var offset = -size * width_of(line) / 2.0
    for letter in line.chars {
      middle = board.at(offset + size * advance(letter) / 2.0)
      paint_letter(stage, Board { ..board, position: middle, height: baseline }, letter, size)
      offset += size * advance(letter)
    }
  }

  stage.pen.reset_transform()
}

// A canvas can't draw text in perspective, but one letter is small enough to be skewed instead.
fn paint_letter(stage: Stage, base: Board, letter: Char, size: F64) {
  left = stage.sees(above(base.at(-size / 2.0), base.height))
  right = stage.sees(above(base.at(size / 2.0), base.height))
  if min(left.y, right.y) < size { return }
  middle = left.mix(right, 0.5)
  across = (stage.lens.project(right) - stage.lens.project(left)) / font_size
  origin = stage.lens.project(middle)
  stretch = size * stage.lens.scale(middle.y) / font_size
  stage.pen.set_transform(across.x, across.y, 0, stretch, origin.x, origin.y)
  stage.pen.fill_text("{letter}", 0, 0)
}

// The point that's `offset` to the right of the board's middle, for a reader who isn't mirrored.
fn Board.at(self, offset: F64) -> Point { @position + @facing.perpendicular() * offset }

fn Board.outline(self, half_width: F64, half_height: F64) -> Polygon {
  band(@at(-half_width), @at(half_width), @height - half_height, @height + half_height)
}

fn width_of(line: Str) -> F64 {
  var width = 0.0
  for letter in line.chars { width += advance(letter) }
  width
}

table advance(letter: Char) -> F64 {
  ' ' or 'I'                             => 0.48
  'M' or 'W'                             => 1.12
  'E' or 'F' or 'L' or 'P' or 'S' or 'T' => 0.75
  else                                   => 0.87
}
