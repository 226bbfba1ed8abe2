// Decides where the tapes' letters go on the paper model. There are two kinds. A letter on top has
// to show, so it moves until it has room. A letter on the paper stays in the middle of its wall,
// and is left out if it has no room there.
import vectors { vec2 }
import ../model/sheet { Sheet }
import ../rules/answer { Label, Tape }
import ../rules/floor { Point }
import ./projection { Projection }

// These are in hundredths of the model's radius. A letter on top is the larger, to stand out.
const radius_on_top = 6.5
pub const radius_on_paper = 5.5

// A letter keeps this many of its radii to itself, which leaves room for its pale rim.
const clearance = 1.1

// Paper hides a letter only from this far in front of it, as a share of the model's radius.
const lift = 0.2

// A tape's letter, on a disc. Its place and size are in pixels.
pub data Letter { label: Label, middle: Point, radius: F64 }

// The tapes that are `on_top` get letters whose radius is at least `least_radius` pixels.
pub fn letters_for(
  projection: Projection,
  sheet: Sheet,
  tapes: [Tape],
  on_top: [Tape],
  least_radius: F64,
) -> List<Letter> {
  top_lines = on_top.map(tape => projection.line(sheet.rim(tape.seam.first)))
  top_radius = max(radius_on_top * projection.unit, least_radius)
  var letters = List<Letter>()
  for index, middle in places_on_top(top_lines, top_radius, projection.size) {
    letters.push(Letter { label: on_top[index].label, middle, radius: top_radius })
  }

  for tape in tapes {
    for letter in letters_on_paper(projection, sheet, tape, on_top.has(tape)) {
      is_crowded = letters.any(other => other.meets(letter))
        or covers_a_line(top_lines, letter.middle, letter.radius)
      if not is_crowded { letters.push(letter) }
    }
  }

  letters
}

// A place for each line's letter that's wholly on the canvas, is clear of the other letters, and
// leaves most of every line in sight. It's as near the middle of its own line as that allows.
fn places_on_top(lines: [List<Point>], radius: F64, size: Point) -> List<Point> {
  margin = clearance * radius
  var places = List<Point>()
  for line in lines {
    middle = middle_of(line)
    inward = vec2(if middle.x < size.x / 2.0 { margin } else { -margin }, 0.0)
    on_line = [middle] + line.sorted_by(point => (point - middle).length())
    beside = List.filled_by(4 * lines.size, steps => middle + inward * F64(steps))
    choices = (on_line + beside).map(place => kept_inside(place, radius, size))
    best = choices.min_by(place => {
      meets_a_letter = places.any(other => (place - other).length() < 2.0 * margin)
      (meets_a_letter, covers_a_line(lines, place, radius))
    })

    places.push(best else panic("a line has a middle"))
  }

  places
}

// A letter for the middle of each of the tape's walls, unless paper hides that spot, or the tape's
// letter on top already stands for it.
fn letters_on_paper(
  projection: Projection,
  sheet: Sheet,
  tape: Tape,
  is_on_top: Bool,
) -> List<Letter> {
  radius = radius_on_paper * projection.unit
  rims = [sheet.rim(tape.seam.first), sheet.rim(tape.seam.second)]
  middles = rims.map(rim => middle_of(projection.line(rim)))
  var letters = List<Letter>()
  for side, rim in rims {
    if is_on_top and (middles[side] - middles[0]).length() < radius { continue }
    middle = kept_inside(middles[side], radius, projection.size)
    (one, other) = middle_two(rim)
    depth = projection.depth_of_pair(one, other) - lift
    if sheet.facets.any(facet => projection.hides(facet, middle, depth)) { continue }
    letters.push(Letter { label: tape.label, middle, radius })
  }

  letters
}

fn Letter.meets(self, other: Letter) -> Bool {
  (@middle - other.middle).length() < clearance * (@radius + other.radius)
}

// Whether a letter here would hide most of any of these lines.
fn covers_a_line(lines: [List<Point>], middle: Point, radius: F64) -> Bool {
  margin = clearance * radius
  lines.any(line => 2 * line.count(point => (point - middle).length() < margin) > line.size)
}

// The nearest place at which a letter is wholly on the canvas.
fn kept_inside(middle: Point, radius: F64, size: Point) -> Point {
  margin = clearance * radius
  vec2(max(min(middle.x, size.x - margin), margin), max(min(middle.y, size.y - margin), margin))
}

fn middle_of(line: [Point]) -> Point {
  (one, other) = middle_two(line)
  one.mix(other, 0.5)
}

// If there's an odd number of items, these are the same one.
fn middle_two<Item: Copy>(items: [Item]) -> (Item, Item) {
  (items[(items.size - 1) / 2], items[items.size / 2])
}
