// The canvas that shows what she sees. Dragging it moves her, and a tap sends her somewhere.
import browser
import extra/gestures
import ../draw/lens { Lens }
import ../draw/scene { Snapshot, paint_scene }
import ./frames { Frame, animate }
import ./game
import ./keys

// These are for a drag across the whole canvas.
const radians_per_drag = 2.6
const meters_per_drag = 5.0

// A press that comes this soon after a dialog has closed may be the rest of a double click in it.
const milliseconds_after_dialog = 500.0

pub view RoomView(is_behind_dialog: Bool) {
  var pointers = gestures.Pointers.new()
  var painted: Snapshot? = none

  // It's on the clock of an event's `time_stamp`, which a busy page can't make late.
  var takes_taps_from = 0.0
  var is_press_too_soon = false

  task watch_dialogs {
    loop {
      await until is_behind_dialog
      await until not is_behind_dialog
      @takes_taps_from = window.performance.now() + milliseconds_after_dialog
    }
  }

  // Two rooms on one floor have the same start, so the snapshot can't tell them apart.
  task repaint {
    restart on game.level

    @painted = none
  }

  fn play(frame: Frame) {
    game.advance(frame.seconds, keys.steering)
    snapshot = Snapshot { figure: game.visit.figure(), splashes: game.visit.paint.splashes }
    if snapshot == @painted and not frame.is_blank { return }
    lens = Lens { width: frame.width, height: frame.height }
    paint_scene(frame.pen, lens, game.scenery, snapshot)
    @painted = snapshot
  }

  fn press(event: PointerEvent) {
    @pointers.press(event)
    @is_press_too_soon = event.time_stamp < @takes_taps_from
  }

  fn drag(event: PointerEvent) {
    motion = @pointers.move(event) else return
    game.nudge(
      -radians_per_drag * motion.dx / event.width,
      meters_per_drag * motion.dy / event.height,
    )
  }

  fn lift(event: PointerEvent) {
    if not @pointers.lift(event) or @is_press_too_soon { return }
    game.head_for(Lens { width: event.width, height: event.height }.floor_at(event.x, event.y))
  }

  <canvas
    id="view"
    role="img"
    aria-label={
      if game.visit.pose().is_mirrored {
        "The room, with its signs reading backward"
      } else {
        "The room"
      }
    }
    on.mount={await animate(element, frame => play(frame))}
    on.pointerdown={if event.button == 0 { press(event) }}
    on.pointermove={drag(event)}
    on.pointerup={lift(event)}
    on.pointercancel={@pointers.cancel(event)}
  ></canvas>
}
