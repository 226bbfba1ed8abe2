// Paints the paper model, with tape along each seam, and threads across the one that's closing.
import browser
import math { tau }
import vectors { vec3 }
import ../model/sheet { Facet, Sheet }
import ../rules/answer { Label, Tape }
import ./color { Color }
import ./projection { Projection }
import ./stage { Pen, trace_outline }
import ./tape_letters { Letter, letters_for, radius_on_paper }

const cream = Color("#fff6e3")
const shade = Color("#3a2a55")
const toward_light = vec3(-0.42, -0.62, 0.66)

// These are for a disc of `radius_on_paper`, and grow with a larger one. The baseline is this far
// below the disc's middle, which centers a capital.
const font_size = 6.5
const baseline_drop = 2.3

// `tints` has a color for each wall's wedge of the paper.
pub data Paper { sheet: Sheet, tapes: List<Tape>, tints: List<Color> }

// Each Int is one of the sheet's points.
type Piece = facet(Facet) | tape(Int, Int, Label) | thread(Int, Int, Label)

// The widths of its lines are in the projection's units.
pub data Picture { pen: Pen, projection: Projection }

// No paper hides the tapes that are `on_top`, and their letters' radius is at least `least_radius`
// pixels. Letters come last, so that nothing covers a part of one.
pub fn Picture.paint(self, paper: Paper, progress: F64, on_top: [Tape], least_radius: F64) {
  @paint_paper(paper, progress)
  @paint_on_top(paper.sheet, on_top)
  letters = letters_for(@projection, paper.sheet, paper.tapes, on_top, least_radius)
  for letter in letters { @paint_letter(letter) }
}

fn Picture.paint_paper(self, paper: Paper, progress: F64) {
  Picture { pen, projection } = self
  pen.clear_rect(0, 0, projection.size.x, projection.size.y)
  pen.line_join = :round
  pen.line_cap = :round
  for piece in pieces(paper, progress).sorted_by(piece => -@depth_of(piece)) {
    match piece {
      :facet(facet) => @paint_facet(facet, paper.tints[facet.wall])
      :tape(from, to, label) => @paint_line([from, to], 2.2, Color(label.color))
      :thread(from, to, label) => @paint_line([from, to], 0.6, Color(label.color).mix(cream, 0.25))
    }
  }

  // Tape on the far side shows faintly through the paper.
  pen.global_alpha = 0.16
  for tape in paper.tapes {
    for wall in [tape.seam.first, tape.seam.second] {
      @paint_line(paper.sheet.rim(wall), 1.2, Color(tape.label.color))
    }
  }

  pen.global_alpha = 1
}

fn Picture.paint_on_top(self, sheet: Sheet, tapes: [Tape]) {
  var rims = List<(List<Int>, Label)>()
  for tape in tapes {
    for wall in [tape.seam.first, tape.seam.second] { rims.push((sheet.rim(wall), tape.label)) }
  }

  // Where seams run together, neither a pale edge nor a longer line is painted over a shorter one.
  rims.sort_by(((rim, _)) => -@extent_of(rim))
  for (rim, _) in rims { @paint_line(rim, 4.4, cream) }
  for (rim, label) in rims { @paint_line(rim, 2.6, Color(label.color)) }
}

// How many pixels a line gets from where it begins.
fn Picture.extent_of(self, points: [Int]) -> F64 {
  line = @projection.line(points)
  line.map(pixel => (pixel - line[0]).length()).max() else 0.0
}

fn pieces(paper: Paper, progress: F64) -> List<Piece> {
  var found = paper.sheet.facets.map(facet => Piece.facet(facet))
  for index, tape in paper.tapes {
    for rim in [paper.sheet.rim(tape.seam.first), paper.sheet.rim(tape.seam.second)] {
      for step in 1..rim.size { found.push(:tape(rim[step - 1], rim[step], tape.label)) }
    }

    if progress.floor() != F64(index) { continue }
    for (from, to) in paper.sheet.stitches(tape.seam) { found.push(:thread(from, to, tape.label)) }
  }

  found
}

// Tape counts as a little nearer than it is, or the facets that it lies on would cover it.
fn Picture.depth_of(self, piece: Piece) -> F64 {
  match piece {
    :facet(facet) => @projection.depth_of_facet(facet)
    :tape(from, to, _) => @projection.depth_of_pair(from, to) - 0.06
    :thread(from, to, _) => @projection.depth_of_pair(from, to)
  }
}

// The top of the paper is paler, so a flipped seam shows the top running into the underside.
fn Picture.paint_facet(self, facet: Facet, tint: Color) {
  Projection { seen, pixels, .. } = @projection
  [a, b, c] = facet.corners
  normal = (seen[b] - seen[a]).cross(seen[c] - seen[a]).normalize_or_zero()
  shows_top = (pixels[b] - pixels[a]).cross(pixels[c] - pixels[a]) < 0.0
  color = tint.mix(cream, (if shows_top { 0.5 } else { 0.0 }) + 0.1 * F64(facet.ring % 2))
  brightness = (if shows_top { normal } else { -normal }).dot(toward_light)
  lit = color.mix(shade, 0.36 * (1.0 - brightness))
  @pen.begin_path()
  trace_outline(@pen, [pixels[a], pixels[b], pixels[c], pixels[a]])
  @pen.fill_style = lit.css()
  @pen.fill()
  @stroke(0.35, lit.mix(shade, 0.08))
}

fn Picture.paint_line(self, points: [Int], width: F64, color: Color) {
  @pen.begin_path()
  trace_outline(@pen, @projection.line(points))
  @stroke(width, color)
}

fn Picture.paint_letter(self, letter: Letter) {
  Letter { label, middle, radius } = letter
  @pen.begin_path()
  @pen.arc(middle.x, middle.y, radius, 0, tau)
  @pen.fill_style = Color(label.color).css()
  @pen.fill()
  @stroke(0.6, cream)
  @pen.font = "bold {radius * font_size / radius_on_paper}px sans-serif"
  @pen.text_align = :center
  @pen.fill_style = "white"
  @pen.fill_text(label.letter, middle.x, middle.y + radius * baseline_drop / radius_on_paper)
}

fn Picture.stroke(self, width: F64, color: Color) {
  @pen.line_width = width * @projection.unit
  @pen.stroke_style = color.css()
  @pen.stroke()
}
