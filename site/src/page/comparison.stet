// After a wrong answer, shows one doorway as it really looks, and as her model would have it.
import browser
import ../draw/lens { Lens }
import ../draw/scene { Snapshot, paint_scene }
import ../draw/scenery { Scenery }
import ../rules/floor { Floor }
import ../rules/pose { Pose }
import ../rules/room { Room }
import ../world/level { Level }
import ../world/visit { Figure }
import ./frames { Frame, keep_painted }

pub view Comparison(level: Level, model: Room, wall: Int) {
  <div class="comparison">
    <Postcard level={level} wall={wall} caption="{level.wall_name(wall)} in the room"/>
    <Postcard
      level={Level { ..level, floor: Floor(model) }}
      wall={wall}
      caption="{level.wall_name(wall)} in your model"
    />
  </div>
}

view Postcard(level: Level, wall: Int, caption: Str) {
  <figure>
    <canvas
      width="360"
      height="400"
      role="img"
      aria-label={caption}
      on.mount={await keep_painted(element, frame => paint(frame, level, wall))}
    ></canvas>
    <figcaption>{caption}</figcaption>
  </figure>
}

// She stands to one side, so that a flip moves her copy as well as its lantern.
fn paint(frame: Frame, level: Level, wall: Int) {
  edge = level.floor.edges[wall]
  figure = Figure { pose: Pose { position: edge.at(0.25, 1.5), facing: -edge.inward() } }
  lens = Lens { width: frame.width, height: frame.height, spread: 1.1 }
  paint_scene(frame.pen, lens, Scenery(level), Snapshot { figure, shows_hands: false })
}
