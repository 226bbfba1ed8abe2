// Folds a sheet up, one seam after another, whichever seams it has.
//
// Every two points of the paper try to be as far apart in space as they are on foot. Closing a seam
// opens short cuts, so some of those distances shrink, and the paper curls to keep up. It
// stretches, and passes through itself where it has to.
import vectors { vec3 }
import ../draw/polygon { Spot, above }
import ../rules/room { Seam }
import ./forms { Form }
import ./sheet { Sheet }

const frames_per_seam = 30
const relaxations_per_frame = 3
const curling_frames = 10
const form_radius = 2.4

// In the rest of its time, a seam is already shut and the paper settles.
const closing_share = 0.8

// The walking distance from each point to each other.
type Distances = List<List<F64>>

pub type Folding {
  seams: List<Seam>,
  // The distances with no seam closed, then with one, and so on.
  stages: List<Distances>,
  goal: List<Spot>?,
  // Where the points are in each frame that has been worked out so far.
  frames: List<List<Spot>>,
}

// With a form, the last seam draws the paper into that shape. Without one, it crumples.
pub fn Folding.new(sheet: Sheet, seams: [Seam], form: Form?) -> Folding {
  flat = sheet.points.map(point => above(point, 0.0))
  var distances = straight_distances(flat)
  var stages: List<Distances> = [distances]
  for seam in seams {
    for (one, other) in sheet.stitches(seam) { add_short_cut(edit distances, one, other) }
    stages.push(distances)
  }

  goal = form.map(shape => shaped(sheet, shape))
  if goal is some(spots) { stages[seams.size] = straight_distances(spots) }
  Folding { seams, stages, goal, frames: [flat] }
}

fn straight_distances(spots: [Spot]) -> Distances {
  spots.map(from => spots.map(to => (to - from).length_squared().sqrt()))
}

fn shaped(sheet: Sheet, form: Form) -> List<Spot> {
  spots = centered(sheet.places.map(place => form.spot_for(place)))
  radius = spots.map(spot => spot.length()).max() else 1.0
  spots.map(spot => spot * (form_radius / radius))
}

fn add_short_cut(edit distances: Distances, one: Int, other: Int) {
  (to_one, to_other) = (copy distances[one], copy distances[other])
  for from, edit row in distances {
    for to, edit distance in row {
      distance = min(distance, min(to_one[from] + to_other[to], to_other[from] + to_one[to]))
    }
  }
}

// The furthest progress that can be shown without holding up the page.
pub fn Folding.within_reach(self) -> F64 { F64(@frames.size + 3) / F64(frames_per_seam) }

// Where the sheet's points are when `progress` seams have been closed, which needn't be whole.
pub fn Folding.shape_at(edit self, progress: F64) -> List<Spot> {
  last = @seams.size * frames_per_seam
  position = progress * F64(frames_per_seam)
  before = position.to_int_clamped(0, last - 1)
  while @frames.size <= before + 1 { @add_frame() }
  (from, to) = (@frames[before], @frames[before + 1])
  List.filled_by(from.size, point => from[point].mix(to[point], position - F64(before)))
}

fn Folding.add_frame(edit self) {
  previous = @frames.size - 1
  seam = previous / frames_per_seam
  elapsed = F64(previous % frames_per_seam + 1) / F64(frames_per_seam)
  closure = eased(min(elapsed / closing_share, 1.0))
  var spots = copy @frames[previous]
  if previous < curling_frames { curl(edit spots) }
  for _ in 0..relaxations_per_frame { relax(edit spots, @stages[seam], @stages[seam + 1], closure) }

  // The distances alone could leave the paper snagged on itself, or inside out.
  if seam == @seams.size - 1 and @goal is some(goal) {
    for point, edit spot in spots { spot = spot.mix(goal[point], elapsed.powi(3)) }
  }

  @frames.push(centered(spots))
}

// Paper that's perfectly flat could curl either way. Upward, its seams shut in plain view. It's a
// little lopsided, so that two corners which have to swap places don't meet head on.
fn curl(edit spots: List<Spot>) {
  for edit spot in spots {
    spot.z += 0.006 * spot.xy().length_squared() + 0.001 * spot.x * spot.y
  }
}

fn centered(spots: [Spot]) -> List<Spot> {
  var total = vec3(0.0, 0.0, 0.0)
  for spot in spots { total += spot }
  spots.map(spot => spot - total / F64(spots.size))
}

fn eased(share: F64) -> F64 { share * share * (3.0 - 2.0 * share) }

// Moves each point to the average of where the others would have it, heeding the nearest most. This
// is known as stress majorization.
fn relax(edit spots: List<Spot>, open: Distances, closed: Distances, closure: F64) {
  for point in 0..spots.size {
    var total = vec3(0.0, 0.0, 0.0), total_weight = 0.0
    (here, before, after) = (spots[point], open[point], closed[point])
    for other, there in spots {
      if other == point { continue }
      wanted = before[other] + (after[other] - before[other]) * closure
      weight = 1.0 / (wanted * wanted + 0.01)
      away = here - there
      total += (there + away * (wanted / (away.length_squared() + 0.000_001).sqrt())) * weight
      total_weight += weight
    }

    spots[point] = total / total_weight
  }
}
