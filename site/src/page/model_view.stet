// The canvas on which the paper model folds itself. A drag or the arrow keys turn it, and a slider
// folds and unfolds it.
import browser
import vectors { vec2 }
import extra/gestures
import ../draw/color { Color }
import ../draw/paper { Paper, Picture }
import ../draw/projection { Projection, Tilt }
import ../model/folding { Folding }
import ../model/sheet { Sheet }
import ../rules/answer { Answer, Tape }
import ../world/level { Level }
import ./frames { Frame, animate }

const seconds_per_seam = 2.6
const radians_per_second = 0.3
const radians_per_pixel = 0.01
const pixels_per_ten_presses = 250.0

// A letter that's on top has at least this radius in CSS pixels, so that it can be read on a phone.
const least_letter_radius = 10.0

fn paper_for(level: Level, answer: Answer) -> Paper {
  tints = List.filled_by(level.floor.edges.size, wall => {
    if level.wash(wall) is some(wash) { return Color(wash.color) }
    Color(answer.tape_on(wall)?.label.color else "#8d7fb5").mix(Color("#ffffff"), 0.35)
  })

  Paper { sheet: Sheet(level.floor), tapes: answer.tapes, tints }
}

fn folding_for(level: Level, answer: Answer) -> Folding {
  form = if answer.is_right_for(level.floor.room) { level.form } else { none }
  Folding(Sheet(level.floor), answer.tapes.map(tape => tape.seam), form)
}

// Crumpled paper could hide a seam. Of a wrong answer's, only those that are wrong have to show.
fn tapes_on_top(level: Level, answer: Answer) -> List<Tape> {
  if level.form is none and answer.is_right_for(level.floor.room) { return answer.tapes }
  answer.tapes.filter(tape => not tape.holds_in(level.floor.room))
}

// `seams_shut` counts the seams that have shut so far, and stays up if she unfolds them again.
pub view ModelView(level: Level, answer: Answer, edit seams_shut: Int) {
  live paper = paper_for(level, answer)
  live top_tapes = tapes_on_top(level, answer)
  var folding = folding_for(level, answer)
  var percent = 0.0
  var tilt = Tilt {}
  var pointers = gestures.Pointers.new()
  var painted: (F64, Tilt)? = none
  var is_folding = true
  var is_spinning = not Window.matches_media("(prefers-reduced-motion: reduce)")

  fn play(frame: Frame) {
    seams = F64(answer.tapes.size)
    if @is_folding {
      @percent = min(@percent + 100.0 * frame.seconds / (seconds_per_seam * seams), 100.0)
    }

    if @is_spinning { @tilt.turn += radians_per_second * frame.seconds }
    progress = min(seams * @percent / 100.0, @folding.within_reach())
    if @painted == some((progress, @tilt)) and not frame.is_blank { return }
    @painted = (progress, @tilt)
    @seams_shut = max(@seams_shut, progress.to_int_clamped())
    spots = @folding.shape_at(progress)
    projection = Projection(vec2(frame.width, frame.height), spots, @tilt)
    picture = Picture { pen: frame.pen, projection }
    on_top = if @seams_shut == answer.tapes.size { @top_tapes } else { [] }
    picture.paint(@paper, progress, on_top, least_letter_radius * window.device_pixel_ratio)
  }

  fn drag(event: PointerEvent) {
    motion = @pointers.move(event) else return
    turn(motion.dx, motion.dy)
  }

  // A key's motion is for scrolling a picture, which moves it against the arrow.
  fn press(event: KeyEvent) {
    motion = gestures.key(event, pixels_per_ten_presses, pixels_per_ten_presses) else return
    event.prevent_default()
    turn(-motion.dx, -motion.dy)
  }

  fn turn(pixels_right: F64, pixels_down: F64) {
    @is_spinning = false
    @tilt.turn += pixels_right * radians_per_pixel
    @tilt.elevation += pixels_down * radians_per_pixel
  }

  <div class="stand">
    <canvas
      id="model"
      role="img"
      aria-label="A paper model of the floor, with your tapes on it. The arrow keys turn it."
      tabindex="0"
      on.mount={await animate(element, frame => play(frame))}
      on.keydown={press(event)}
      on.pointerdown={if event.button == 0 { @pointers.press(event) }}
      on.pointermove={drag(event)}
      on.pointerup={@pointers.lift(event)}
      on.pointercancel={@pointers.cancel(event)}
    ></canvas>
    <div class="scrubber">
      "Flat"
      <input
        type="range"
        aria-label="Folding"
        min="0"
        max="100"
        value={@percent}
        on.input={
          @is_folding = false
          @percent = value
        }
      />
      "Folded"
    </div>
  </div>
}
