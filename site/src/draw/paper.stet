// Paints the paper model, with tape along each seam, and threads across the one that's closing.
import browser
import math { tau }
import vectors { vec2, vec3 }
import ../model/sheet { Facet, Sheet }
import ../rules/answer { Label, Tape }
import ../rules/floor { Point, heading }
import ./color { Color }
import ./polygon { Spot }
import ./stage { Pen, trace_outline }

const cream = Color("#fff6e3")
const shade = Color("#3a2a55")
const toward_light = vec3(-0.42, -0.62, 0.66)

// Paper hides a letter only from this far in front of it, as a share of the model's radius.
const letter_lift = 0.2

// How far the model has been turned on its stand, and how far above it the eye is, in radians.
pub data Tilt { turn: F64 = 0.0, elevation: F64 = 0.95 }

// `tints` has a color for each wall's wedge of the paper.
pub data Paper { sheet: Sheet, tapes: List<Tape>, tints: List<Color> }

// Each Int is one of the sheet's points.
type Piece = facet(Facet) | tape(Int, Int, Label) | thread(Int, Int, Label)

// A tape's letter, on a disc. Its place and size are in pixels.
data Letter { label: Label, middle: Point, radius: F64 }

// Each point as the eye sees it, with y pointing away, and where it is on the canvas. `unit` is a
// hundredth of the model's radius, in pixels.
pub type Picture { pen: Pen, size: Point, seen: List<Spot>, pixels: List<Point>, unit: F64 }

// No paper hides the tapes that are `on_top`, and their letters' radius is at least `least_radius`
// pixels. Letters come last, so that nothing covers a part of one.
pub fn Picture.paint(self, paper: Paper, progress: F64, on_top: [Tape], least_radius: F64) {
  @paint_paper(paper, progress)
  @paint_on_top(paper.sheet, on_top)
  for letter in @letters(paper, on_top, least_radius) { @paint_letter(letter) }
}

fn Picture.paint_paper(self, paper: Paper, progress: F64) {
  Picture { pen, size, .. } = self
  pen.clear_rect(0, 0, size.x, size.y)
  pen.line_join = :round
  pen.line_cap = :round
  for piece in pieces(paper, progress).sorted_by(piece => -@depth_of(piece)) {
    match piece {
      :facet(facet) => @paint_facet(facet, paper.tints[facet.wall])
      :tape(from, to, label) => @paint_line([from, to], 2.2, Color(label.color))
      :thread(from, to, label) => @paint_line([from, to], 0.6, Color(label.color).mix(cream, 0.25))
    }
  }

  // Tape on the far side shows faintly through the paper.
  pen.global_alpha = 0.16
  for tape in paper.tapes {
    for wall in [tape.seam.first, tape.seam.second] {
      @paint_line(paper.sheet.rim(wall), 1.2, Color(tape.label.color))
    }
  }

  pen.global_alpha = 1
}

fn Picture.paint_on_top(self, sheet: Sheet, tapes: [Tape]) {
  var rims = List<(List<Int>, Label)>()
  for tape in tapes {
    for wall in [tape.seam.first, tape.seam.second] { rims.push((sheet.rim(wall), tape.label)) }
  }

  // Where seams run together, neither a pale edge nor a longer line is painted over a shorter one.
  rims.sort_by(((rim, _)) => -@extent_of(rim))
  for (rim, _) in rims { @paint_line(rim, 4.4, cream) }
  for (rim, label) in rims { @paint_line(rim, 2.6, Color(label.color)) }
}

// Each tape that's on top has a letter. Any other wall that's taped has one in its middle, unless
// paper hides that spot, or it would be in the way of a letter or of a line on top.
fn Picture.letters(self, paper: Paper, on_top: [Tape], least_radius: F64) -> List<Letter> {
  top_radius = max(6.5 * @unit, least_radius)
  lines = on_top.map(tape => paper.sheet.rim(tape.seam.first).map(point => @pixels[point]))
  var letters = List<Letter>()
  for index, middle in letter_places(lines, top_radius, @size) {
    letters.push(Letter { label: on_top[index].label, middle, radius: top_radius })
  }

  radius = 5.5 * @unit
  for tape in paper.tapes {
    first_middle = @middle_of(paper.sheet.rim(tape.seam.first))
    for rim in [paper.sheet.rim(tape.seam.first), paper.sheet.rim(tape.seam.second)] {
      if on_top.has(tape) and (@middle_of(rim) - first_middle).length() < radius { continue }
      middle = kept_inside(@middle_of(rim), @size, 1.1 * radius)
      depth = min(@seen[rim[(rim.size - 1) / 2]].y, @seen[rim[rim.size / 2]].y) - letter_lift
      letter = Letter { label: tape.label, middle, radius }
      if paper.sheet.facets.any(facet => @hides(facet, middle, depth)) { continue }
      if letters.any(other => other.meets(letter)) { continue }
      if lines.any(line => is_mostly_within(line, middle, 1.1 * radius)) { continue }
      letters.push(letter)
    }
  }

  letters
}

fn Picture.middle_of(self, rim: [Int]) -> Point {
  @pixels[rim[(rim.size - 1) / 2]].mix(@pixels[rim[rim.size / 2]], 0.5)
}

fn Letter.meets(self, other: Letter) -> Bool {
  (@middle - other.middle).length() < 1.1 * (@radius + other.radius)
}

fn Picture.hides(self, facet: Facet, pixel: Point, depth: F64) -> Bool {
  if @depth_of(:facet(facet)) >= depth { return false }
  [a, b, c] = facet.corners
  (one, two, three) = (@pixels[a] - pixel, @pixels[b] - pixel, @pixels[c] - pixel)
  sides = [one.cross(two), two.cross(three), three.cross(one)]
  sides.any(side => side > 0.0) != sides.any(side => side < 0.0)
}

// How many pixels a line gets from where it begins.
fn Picture.extent_of(self, points: [Int]) -> F64 {
  points.map(point => (@pixels[point] - @pixels[points[0]]).length()).max() else 0.0
}

// A place for each line's letter that's wholly on the canvas, is clear of the other letters, and
// leaves most of every line in sight. It's as near the middle of its own line as that allows.
fn letter_places(lines: [List<Point>], radius: F64, size: Point) -> List<Point> {
  margin = 1.1 * radius
  var places = List<Point>()
  for line in lines {
    middle = line[(line.size - 1) / 2].mix(line[line.size / 2], 0.5)
    inward = vec2(if middle.x < size.x / 2.0 { margin } else { -margin }, 0.0)
    on_line = [middle] + line.sorted_by(point => (point - middle).length())
    beside = List.filled_by(4 * lines.size, steps => middle + inward * F64(steps))
    choices = (on_line + beside).map(place => kept_inside(place, size, margin))
    best = choices.min_by(place => {
      meets_a_letter = places.any(other => (place - other).length() < 2.0 * margin)
      (meets_a_letter, lines.any(other => is_mostly_within(other, place, margin)))
    })

    places.push(best else panic("a line has a middle"))
  }

  places
}

fn is_mostly_within(line: [Point], middle: Point, radius: F64) -> Bool {
  2 * line.count(point => (point - middle).length() < radius) > line.size
}

fn kept_inside(point: Point, size: Point, margin: F64) -> Point {
  vec2(max(min(point.x, size.x - margin), margin), max(min(point.y, size.y - margin), margin))
}

fn pieces(paper: Paper, progress: F64) -> List<Piece> {
  var found = paper.sheet.facets.map(facet => Piece.facet(facet))
  for index, tape in paper.tapes {
    for rim in [paper.sheet.rim(tape.seam.first), paper.sheet.rim(tape.seam.second)] {
      for step in 1..rim.size { found.push(:tape(rim[step - 1], rim[step], tape.label)) }
    }

    if progress.floor() != F64(index) { continue }
    for (from, to) in paper.sheet.stitches(tape.seam) { found.push(:thread(from, to, tape.label)) }
  }

  found
}

pub fn Picture.new(pen: Pen, size: Point, spots: [Spot], tilt: Tilt) -> Picture {
  seen = as_seen(spots, tilt)
  Picture { pen, size, seen, pixels: pixels_of(seen, size), unit: unit_of(size) }
}

// The model is scaled to fill the canvas, however small it has folded.
pub fn as_seen(spots: [Spot], tilt: Tilt) -> List<Spot> {
  radius = spots.map(spot => spot.length()).max() else 1.0
  spots.map(spot => {
    level = spot.xy().rotate(heading(tilt.turn))
    upright = vec2(level.y, spot.z).rotate(heading(tilt.elevation))
    vec3(level.x, upright.x, upright.y) / radius
  })
}

pub fn pixels_of(seen: [Spot], size: Point) -> List<Point> {
  scale = 100.0 * unit_of(size)
  seen.map(spot => size / 2.0 + vec2(spot.x, -spot.z) * (scale / (1.0 + spot.y / 5.0)))
}

fn unit_of(size: Point) -> F64 { 0.0046 * min(size.x, size.y) }

// Tape counts as a little nearer than it is, or the facets that it lies on would cover it.
fn Picture.depth_of(self, piece: Piece) -> F64 {
  match piece {
    :facet(facet) => facet.corners.sum(corner => @seen[corner].y) / 3.0
    :tape(from, to, _) => min(@seen[from].y, @seen[to].y) - 0.06
    :thread(from, to, _) => min(@seen[from].y, @seen[to].y)
  }
}

// The top of the paper is paler, so a flipped seam shows the top running into the underside.
fn Picture.paint_facet(self, facet: Facet, tint: Color) {
  [a, b, c] = facet.corners
  normal = (@seen[b] - @seen[a]).cross(@seen[c] - @seen[a]).normalize_or_zero()
  shows_top = (@pixels[b] - @pixels[a]).cross(@pixels[c] - @pixels[a]) < 0.0
  color = tint.mix(cream, (if shows_top { 0.5 } else { 0.0 }) + 0.1 * F64(facet.ring % 2))
  brightness = (if shows_top { normal } else { -normal }).dot(toward_light)
  lit = color.mix(shade, 0.36 * (1.0 - brightness))
  @pen.begin_path()
  trace_outline(@pen, [@pixels[a], @pixels[b], @pixels[c], @pixels[a]])
  @pen.fill_style = lit.css()
  @pen.fill()
  @stroke(0.35, lit.mix(shade, 0.08))
}

fn Picture.paint_line(self, points: [Int], width: F64, color: Color) {
  @pen.begin_path()
  trace_outline(@pen, points.map(point => @pixels[point]))
  @stroke(width, color)
}

fn Picture.paint_letter(self, letter: Letter) {
  Letter { label, middle, radius } = letter
  @pen.begin_path()
  @pen.arc(middle.x, middle.y, radius, 0, tau)
  @pen.fill_style = Color(label.color).css()
  @pen.fill()
  @stroke(0.6, cream)
  @pen.font = "bold {radius * 6.5 / 5.5}px sans-serif"
  @pen.text_align = :center
  @pen.fill_style = "white"
  @pen.fill_text(label.letter, middle.x, middle.y + radius * 2.3 / 5.5)
}

fn Picture.stroke(self, width: F64, color: Color) {
  @pen.line_width = width * @unit
  @pen.stroke_style = color.css()
  @pen.stroke()
}
