// A little floor plan. It shows which walls are open, and nothing of how they're joined.
import ../world/level { Level }

pub view Thumbnail(level: Level) {
  live edges = level.floor.edges
  live reach = @edges.map(edge => max(edge.start().x.abs(), edge.start().y.abs())).max() else 1.0

  <svg class="thumbnail" viewBox="-12 -12 24 24" aria-hidden="true">
    for wall, edge in @edges key wall {
      (start, end) = (edge.start() * (10.0 / @reach), edge.end() * (10.0 / @reach))
      <line
        x1={start.x}
        y1={-start.y}
        x2={end.x}
        y2={-end.y}
        stroke={level.color_on_plan(wall)}
        stroke-width="2.4"
        stroke-linecap="round"
      />
    }
    for index, prop in level.props key index {
      spot = prop.position * (9.0 / @reach)
      <circle cx={spot.x} cy={-spot.y} r="1.1" fill="#75687f"/>
    }
  </svg>
}
