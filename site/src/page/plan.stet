// The floor plan, on which she tapes walls together. It's drawn in SVG, so that each wall can be a
// button for the keyboard and for screen readers.
import vectors { vec2 }
import ../rules/answer { Tape }
import ../rules/floor { Edge, Point }
import ../rules/pose { Pose }
import ../world/level { Prop }
import ./answers
import ./game
import ./picks

live edges = game.level.floor.edges

// How many of the drawing's units there are in a meter. It leaves a margin for the walls' names.
live scale =
  @edges.map(edge => min(122.0 / edge.start().x.abs(), 112.0 / edge.start().y.abs())).min() else 1.0

fn place(point: Point) -> Point { vec2(point.x, -point.y) * @scale }

fn coordinates(point: Point) -> Text {
  spot = place(point)
  "{spot.x.round_to(1) + 0.0} {spot.y.round_to(1) + 0.0}"
}

// An SVG turns clockwise, in degrees.
fn rotation(direction: Point) -> Int {
  (-direction.y).atan2(direction.x).to_degrees().round().to_int_clamped()
}

pub view Plan() {
  <svg class="plan" viewBox="-150 -140 300 280" role="group" aria-label="Floor plan">
    <polygon class="floor" points={@edges.map(edge => coordinates(edge.start())).join(" ")}/>
    for tape in answers.answer.tapes {
      <path class="ribbon" d={ribbon(tape)} fill={tape.label.color} stroke={tape.label.color}/>
    }
    for wall, edge in @edges key (game.place.number(), wall) {
      <PlanWall wall={wall} edge={edge}/>
    }
    <g class="contents">
      for index, prop in game.level.props key index { <Landmark prop={prop}/> }
      if game.level.is_tracked { <You pose={game.visit.pose()}/> } else { <Start/> }
      for splash in game.visit.paint.splashes {
        <circle
          class="splash"
          r="6"
          transform="translate({coordinates(splash.position)})"
          fill={splash.pigment.color}
        >
          <title>"{splash.pigment.title} paint"</title>
        </circle>
      }
    </g>
  </svg>
}

// Each side of the ribbon joins two points that the seam joins, so a flipped one has a twist.
fn ribbon(tape: Tape) -> Text {
  (from, to) = (@edges[tape.seam.first], @edges[tape.seam.second])
  half = 8.0 / @scale
  other_half = if tape.seam.is_flipped { half } else { -half }
  "M {thread(from, half, to, other_half)} L {thread(to, -other_half, from, -half)} Z"
}

fn thread(from: Edge, from_offset: F64, to: Edge, to_offset: F64) -> Text {
  bend = (to.middle - from.middle).length() * 0.4
  curve = [from.at(from_offset, bend), to.at(to_offset, bend), to.at(to_offset, 0.0)]
  "{coordinates(from.at(from_offset, 0.0))} C {curve.map(point => coordinates(point)).join(" ")}"
}

view PlanWall(wall: Int, edge: Edge) {
  live half = edge.length * @scale / 2.0
  live name = game.level.wall_name(wall)

  // The wall is drawn along the x axis, and turned whichever way keeps its name upright.
  live is_northern = edge.along.x < -0.001
  live turn = rotation(if @is_northern { -edge.along } else { edge.along })

  <g transform="translate({coordinates(edge.middle)}) rotate({@turn})">
    // In the workshop, a wall can be picked while it's still solid.
    if answers.answer.walls[wall].is_open {
      <g
        class="wall"
        role="button"
        tabindex="0"
        aria-label={@name}
        aria-pressed={picks.wall == wall}
        on.click={answers.pick(wall)}
        on.keydown.enter={if not event.repeat { answers.pick(wall) }}
        on.keydown.space.prevent={if not event.repeat { answers.pick(wall) }}
      >
        <rect
          class="target"
          x={-@half}
          y={if @is_northern { -27 } else { -13 }}
          width={2.0 * @half}
          height="40"
          rx="8"
        />
        <line x1={3.0 - @half} x2={@half - 3.0} stroke={game.level.color_on_plan(wall)}/>
        <text class="name" y={if @is_northern { -14 } else { 22 }}>
          {@name}
        </text>
        if answers.answer.tape_on(wall) is some(tape) {
          <circle r="10" fill={tape.label.color}/>
          <text class="letter" y="4.3" transform="rotate({-@turn})">{tape.label.letter}</text>
        }
      </g>
    } else {
      <line x1={3.0 - @half} x2={@half - 3.0} stroke={game.level.color_on_plan(wall)}>
        <title>"A solid wall"</title>
      </line>
    }
  </g>
}

view Landmark(prop: Prop) {
  <g class="landmark" transform="translate({coordinates(prop.position)})">
    <title>{prop.kind.title}</title>
    match prop.kind {
      :tree => {
        <circle r="10" fill="#2f7a51"/>
        for (x, y) in [(-4, -3), (4, -3), (0, 4)] key x {
          <circle cx={x} cy={y} r="2" fill="#ff9a2b"/>
        }
      }
      :lamp => <path
        d="M0 -11 l5 4 l-2 8 h-6 l-2 -8 Z M0 1 v9"
        fill="#ffc966"
        stroke="#33283f"
        stroke-width="1.5"
      />
      :urn => <path d="M-4 -9 h8 l-1 3 q7 4 0 13 l1 2 h-8 l1 -2 q-7 -9 0 -13 Z" fill="#2553b0"/>
      :sign(_, _) => <path
        d="M-8 -9 h16 v12 h-16 Z M0 3 v7 M-5 -5 h10 M-5 -1 h10"
        fill="white"
        stroke="#33283f"
        stroke-width="1.3"
      />
    }
  </g>
}

// She's drawn facing along the x axis, with her lantern in her right hand.
view You(pose: Pose) {
  <g
    class="you"
    transform="translate({coordinates(pose.position)}) rotate({rotation(pose.facing)})"
  >
    <title>"You"</title>
    <path d="M11 0 L-7 7 L-3 0 L-7 -7 Z"/>
    <circle cx="3" cy={if pose.is_mirrored { -9 } else { 9 }} r="3"/>
  </g>
}

view Start() {
  <g class="start" transform="translate({coordinates(game.level.start)})">
    <path d="M0 -9 L6 6 L0 3 L-6 6 Z"/>
    <text x="9" y="4">"start"</text>
  </g>
}
