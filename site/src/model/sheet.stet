// A sheet of paper in the shape of a floor, cut into small triangles. Its points lie in rings
// around the center, and ring n has n of them for each wall.
import vectors { vec2 }
import ../rules/floor { Floor, Point }
import ../rules/room { Seam }

// The work of folding grows with the square of this.
const about_how_many_points = 500.0

// Three of the sheet's points, counterclockwise from above, in the wedge that leads to `wall`.
pub data Facet { corners: [Int; 3], wall: Int, ring: Int }

// A point in the wedge that leads to `wall`. Both its coordinates run from 0 to 1.
pub data Place { wall: Int, along: F64, outward: F64 }

// `places` and `points` give the same points, by wedge and in meters.
pub type Sheet {
  pub readonly places: List<Place>,
  pub readonly points: List<Point>,
  pub readonly facets: List<Facet>,
  pub readonly rings: Int,
  wall_count: Int,
}

pub fn Sheet.new(floor: Floor) -> Sheet {
  wall_count = floor.edges.size
  rings = (2.0 * about_how_many_points / F64(wall_count)).sqrt().to_int_clamped()
  center = Place { wall: 0, along: 0.0, outward: 0.0 }
  var sheet = Sheet { places: [center], points: [vec2(0.0, 0.0)], facets: [], rings, wall_count }
  for ring in 1..=rings {
    for wall, edge in floor.edges {
      for step in 0..ring {
        place = Place { wall, along: F64(step) / F64(ring), outward: F64(ring) / F64(rings) }
        sheet.places.push(place)
        sheet.points.push(edge.start().mix(edge.end(), place.along) * place.outward)
        sheet.add_facets(ring, wall, step)
      }
    }
  }

  sheet
}

fn Sheet.add_facets(edit self, ring: Int, wall: Int, step: Int) {
  (outer, next_outer) = (@index(ring, wall, step), @index(ring, wall, step + 1))
  (inner, next_inner) = (@index(ring - 1, wall, step), @index(ring - 1, wall, step + 1))
  @facets.push(Facet { corners: [inner, outer, next_outer], wall, ring })
  if step + 1 < ring {
    @facets.push(Facet { corners: [inner, next_outer, next_inner], wall, ring })
  }
}

fn Sheet.index(self, ring: Int, wall: Int, step: Int) -> Int {
  if ring == 0 { return 0 }
  1 + @wall_count * ring * (ring - 1) / 2 + (wall * ring + step) % (@wall_count * ring)
}

// The points along a wall, from its start to its end.
pub fn Sheet.rim(self, wall: Int) -> List<Int> {
  List.filled_by(@rings + 1, step => @index(@rings, wall, step))
}

// The pairs of points that a seam brings together.
pub fn Sheet.stitches(self, seam: Seam) -> List<(Int, Int)> {
  (one, other) = (@rim(seam.first), @rim(seam.second))
  List.filled_by(
    one.size,
    step => (one[step], other[if seam.is_flipped { step } else { @rings - step }]),
  )
}
