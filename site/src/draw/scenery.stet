// The shapes that a level's walls and floor are made of. They're worked out once, and every copy
// of the room is painted from them.
import math { pi }
import vectors { vec2, vec3 }
import ../rules/floor { Edge, Floor, Point }
import ../world/level { Level, Prop }
import ../world/masonry { Facade, thickness }
import ./color { Color }
import ./polygon { Polygon, Spot, above, cut }
import ./theme { Theme }

pub const wall_height = 3.35
pub const jamb_height = 1.8
pub const arch_rise = 0.72
const arch_segments = 20
const skirting_height = 0.55
const tile_size = 0.55

const stone = Color("#fbf0dc")
const sandstone = Color("#f0cfa8")
const whitewash = Color("#ece5dc")

// The direction in which shadows fall.
const sunlight = vec2(0.8, 0.6)

pub data Panel { outline: Polygon, color: Color }

// `face` is painted in order, and `tunnel` lines this wall's half of the doorway.
pub data WallShape {
  facade: Facade,
  name: Text?,
  face: List<Panel>,
  tunnel: List<Panel>,
  plain_tunnel: Panel,
}

pub data Scenery {
  floor: Floor,
  theme: Theme,
  walls: List<WallShape>,
  props: List<Prop>,
  is_barred: Bool,
  dark_tiles: List<Polygon>,
  thresholds: List<Polygon>,
  shadows: List<Polygon>,
}

pub fn Scenery.new(level: Level) -> Scenery {
  theme = Theme.at(level.light)
  facades = level.facades()
  walls = List.filled_by(facades.size, wall => {
    color = level.wash(wall).map(wash => Color(wash.color)) else whitewash
    facade = facades[wall]
    name = level.wash(wall).map(wash => wash.title.upper_ascii())
    WallShape {
      facade,
      name,
      face: face_of(facade, color, theme),
      tunnel: tunnel_of(facade, theme),
      plain_tunnel: plain_tunnel_of(facade, theme),
    }
  })

  Scenery {
    floor: level.floor,
    theme,
    walls,
    props: level.props,
    is_barred: level.is_barred,
    dark_tiles: dark_tiles(facades),
    thresholds: facades.filter_map(threshold),
    shadows: shadows(facades, theme),
  }
}

fn face_of(facade: Facade, color: Color, theme: Theme) -> List<Panel> {
  edge = facade.edge
  plaster = lit(color, edge, theme)
  trim = lit(stone, edge, theme)
  var panels: List<Panel> = [Panel { outline: silhouette(facade), color: plaster }]
  for (from, to) in piers(facade) {
    panels.push(Panel {
      outline: band(from, to, 0.0, skirting_height),
      color: plaster.mix(theme.shadow, 0.2),
    })
  }

  panels.push(Panel {
    outline: band(facade.start, facade.end, wall_height - 0.1, wall_height + 0.02),
    color: trim,
  })

  if facade.door_width is some(width) {
    surround = arch(edge, width, thickness) + arch(edge, width, thickness, margin: 0.11).reversed()
    panels.push(Panel { outline: surround, color: trim })
  }

  panels
}

// The stretches of a wall that reach the ground.
fn piers(facade: Facade) -> List<(Point, Point)> {
  width = facade.door_width else return [(facade.start, facade.end)]
  [
    (facade.start, facade.edge.at(-width / 2.0, thickness)),
    (facade.edge.at(width / 2.0, thickness), facade.end),
  ]
}

fn silhouette(facade: Facade) -> Polygon {
  whole = band(facade.start, facade.end, 0.0, wall_height)
  width = facade.door_width else return whole
  whole + arch(facade.edge, width, thickness)
}

// An upright rectangle, which begins at the foot of `from` and ends at the foot of `to`.
pub fn band(from: Point, to: Point, bottom: F64, top: F64) -> Polygon {
  [above(from, bottom), above(from, top), above(to, top), above(to, bottom)]
}

// The rim of a doorway, from the foot that's nearer the wall's end, over the top, to the other.
fn arch(edge: Edge, width: F64, depth: F64, margin: F64 = 0.0) -> Polygon {
  half = width / 2.0 + margin
  curve = List.filled_by(arch_segments + 1, step => {
    angle = pi * F64(step) / F64(arch_segments)
    above(edge.at(half * angle.cos(), depth), jamb_height + (arch_rise + margin) * angle.sin())
  })

  [above(edge.at(half, depth), 0.0)] + curve + [above(edge.at(-half, depth), 0.0)]
}

// Each panel overlaps the next, and reaches a little past the seam, so that no cracks show.
fn tunnel_of(facade: Facade, theme: Theme) -> List<Panel> {
  width = facade.door_width else return []
  (inner, outer) = (arch(facade.edge, width, thickness), arch(facade.edge, width, -0.02))
  List.filled_by(inner.size - 1, step => {
    end = min(step + 3, inner.size)
    height = (inner[step].z + inner[step + 1].z) / 2.0
    darkness = 0.16 + 0.2 * max(height - jamb_height, 0.0) / arch_rise
    Panel {
      outline: inner[step..end] + outer[step..end].reversed(),
      color: sandstone.mix(theme.shadow, darkness),
    }
  })
}

fn plain_tunnel_of(facade: Facade, theme: Theme) -> Panel {
  color = sandstone.mix(theme.shadow, 0.22)
  width = facade.door_width else return Panel { outline: [], color }
  Panel {
    outline: arch(facade.edge, width, thickness) + arch(facade.edge, width, -0.02).reversed(),
    color,
  }
}

fn lit(color: Color, edge: Edge, theme: Theme) -> Color {
  color.mix(theme.shadow, 0.14 + 0.14 * edge.inward().dot(sunlight))
}

// The tiles are laid on the diagonal, so that they don't have to line up across a doorway.
fn dark_tiles(facades: [Facade]) -> List<Polygon> {
  half = tile_size / 2.0.sqrt()
  diamond = [
    vec3(half, 0.0, 0.0),
    vec3(0.0, half, 0.0),
    vec3(-half, 0.0, 0.0),
    vec3(0.0, -half, 0.0),
  ]
  var tiles = List<Polygon>()
  for column in -6..=6 {
    for row in -6..=6 {
      center = vec3(F64(column), F64(row), 0.0) * (2.0 * half)
      tiles.push(inside(diamond.map(corner => center + corner), facades))
    }
  }

  tiles.filter(tile => not tile.is_empty())
}

// This wall's half of the slab under a doorway. It stops short, so the seam shows as a pale line.
fn threshold(facade: Facade) -> Polygon? {
  half = (try facade.door_width) / 2.0
  corners = [(-half, 0.012), (half, 0.012), (half, thickness), (-half, thickness)]
  corners.map(((offset, depth)) => above(facade.edge.at(offset, depth), 0.0))
}

fn shadows(facades: [Facade], theme: Theme) -> List<Polygon> {
  facades.filter(facade => facade.edge.inward().dot(sunlight) > 0.0).map(facade => {
    cast = silhouette(facade)
      .map(spot => above(spot.xy() + sunlight * (spot.z * theme.shadow_length), 0.0))
    inside(cast, facades)
  })
}

// The part of a shape on the floor that lies between the walls' faces.
fn inside(polygon: [Spot], facades: [Facade]) -> Polygon {
  var kept: Polygon = polygon
  for facade in facades {
    kept = cut(kept, spot => facade.edge.depth_of(spot.xy()) - thickness)
  }

  kept
}
