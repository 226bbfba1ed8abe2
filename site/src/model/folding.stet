// Folds a sheet up, one seam after another, whichever seams it has.
//
// Every two points of the paper try to be as far apart in space as they are on foot. Closing a seam
// opens short cuts, so some of those distances shrink, and the paper curls to keep up. It
// stretches, and passes through itself where it has to.
import vectors { vec3 }
import ../draw/polygon { Spot }
import ../rules/room { Seam }
import ./sheet { Sheet }

const frames_per_seam = 50
const relaxations_per_frame = 4

// In the rest of its time, a seam is already shut and the paper settles.
const closing_share = 0.8

// The walking distance from each point to each other.
type Distances = List<List<F64>>

pub type Folding {
  pub readonly sheet: Sheet,
  seams: List<Seam>,
  // The distances with no seam closed, then with one, and so on.
  stages: List<Distances>,
  // Where the points are in each frame that has been worked out so far.
  frames: List<List<Spot>>,
}

pub fn Folding.new(sheet: Sheet, seams: [Seam]) -> Folding {
  var distances = sheet.points.map(from => sheet.points.map(to => (to - from).length()))
  var stages: List<Distances> = [distances]
  for seam in seams {
    for (one, other) in sheet.stitches(seam) { add_short_cut(edit distances, one, other) }
    stages.push(distances)
  }

  // Paper that's perfectly flat would have no reason to curl one way or the other.
  flat = sheet.points.map(
    point => vec3(point.x, point.y, -0.004 * point.length_squared() + 0.001 * point.x * point.y)
  )
  Folding { sheet, seams, stages, frames: [flat] }
}

fn add_short_cut(edit distances: Distances, one: Int, other: Int) {
  (to_one, to_other) = (copy distances[one], copy distances[other])
  for from, edit row in distances {
    for to, edit distance in row {
      distance = min(distance, min(to_one[from] + to_other[to], to_other[from] + to_one[to]))
    }
  }
}

// Where the sheet's points are when `progress` seams have been closed, which needn't be whole.
pub fn Folding.shape_at(edit self, progress: F64) -> List<Spot> {
  last = @seams.size * frames_per_seam
  position = progress * F64(frames_per_seam)
  before = position.to_int_clamped(0, last - 1)
  while @frames.size <= before + 1 { @add_frame() }
  (from, to) = (@frames[before], @frames[before + 1])
  List.filled_by(from.size, point => from[point].mix(to[point], position - F64(before)))
}

fn Folding.add_frame(edit self) {
  previous = @frames.size - 1
  seam = previous / frames_per_seam
  elapsed = F64(previous % frames_per_seam + 1) / F64(frames_per_seam)
  var spots = copy @frames[previous]
  for _ in 0..relaxations_per_frame {
    relax(edit spots, @stages[seam], @stages[seam + 1], eased(min(elapsed / closing_share, 1.0)))
  }

  @frames.push(centered(spots))
}

fn centered(spots: [Spot]) -> List<Spot> {
  var total = vec3(0.0, 0.0, 0.0)
  for spot in spots { total += spot }
  spots.map(spot => spot - total / F64(spots.size))
}

fn eased(share: F64) -> F64 { share * share * (3.0 - 2.0 * share) }

// Moves each point to the average of where the others would have it, heeding the nearest most. This
// is known as stress majorization.
fn relax(edit spots: List<Spot>, open: Distances, closed: Distances, closure: F64) {
  for point in 0..spots.size {
    var total = vec3(0.0, 0.0, 0.0), total_weight = 0.0
    (here, before, after) = (spots[point], open[point], closed[point])
    for other, there in spots {
      if other == point { continue }
      wanted = before[other] + (after[other] - before[other]) * closure
      weight = 1.0 / (wanted * wanted + 0.01)
      away = here - there
      total += (there + away * (wanted / (away.length_squared() + 0.000_001).sqrt())) * weight
      total_weight += weight
    }

    spots[point] = total / total_weight
  }
}
