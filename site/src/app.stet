import browser
import vectors { vec2 }
import ./draw/figure { Figure }
import ./draw/lens { Lens }
import ./draw/scene { paint_scene }
import ./draw/scenery { Scenery }
import ./rules/pose { Pose }
import ./world/levels { levels }

fn paint(canvas: HTMLCanvasElement) {
  pen = canvas.get_context("2d") else return
  eye = Pose { position: levels[0].start, facing: vec2(0.0, 1.0) }
  paint_scene(pen, Lens { width: 940.0, height: 740.0 }, Scenery(levels[0]), levels[0], Figure {
    pose: eye,
  })
}

view Page() {
  <canvas
    id="view"
    width="940"
    height="740"
    role="img"
    aria-label="The room"
    on.mount={paint(element)}
  ></canvas>
}
