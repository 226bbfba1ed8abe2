// Hands each of the page's canvases to its painter: at every frame, or whenever it's blank.
import browser
import ../draw/stage { Pen }

// More pixels than this cost frames, and hardly look sharper.
const most_pixels = 2_600_000.0

// The canvas's size is in its own pixels. `is_blank` says that it has to be painted afresh.
pub data Frame { pen: Pen, width: F64, height: F64, seconds: F64, is_blank: Bool }

// When its graphics restart, the browser takes each canvas away, and later gives it back blank.
var restorations = 0

fn pen_for(canvas: HTMLCanvasElement) -> Pen? {
  canvas.on_contextrestored(_ => @restorations += 1)
  canvas.get_context("2d")
}

// This is for a picture that never changes.
pub fn keep_painted(canvas: HTMLCanvasElement, paint: fn(Frame)) {
  pen = pen_for(canvas) else return
  loop {
    painted_after = copy @restorations
    (width, height) = (F64(canvas.width), F64(canvas.height))
    paint(Frame { pen, width, height, seconds: 0.0, is_blank: true })
    await until @restorations != painted_after
  }
}

pub fn animate(canvas: HTMLCanvasElement, on_frame: fn(Frame)) {
  pen = pen_for(canvas) else return
  var last_time: F64? = none, painted_after: Int? = none
  loop {
    now = await Window.next_frame()
    is_blank = fit_to_screen(canvas) or painted_after != @restorations
    painted_after = @restorations

    // A hidden tab gets no frames, so a long gap counts as a short one.
    seconds = ((now - (last_time else now)) / 1000.0).clamp(0.0, 0.1)
    last_time = now
    on_frame(Frame { pen, width: F64(canvas.width), height: F64(canvas.height), seconds, is_blank })
  }
}

// Returns true if the canvas's size had to change, which wipes it.
fn fit_to_screen(canvas: HTMLCanvasElement) -> Bool {
  (shown_width, shown_height) =
    (F64(max(canvas.client_width, 1)), F64(max(canvas.client_height, 1)))
  ratio = min(window.device_pixel_ratio, (most_pixels / (shown_width * shown_height)).sqrt())
  width = (shown_width * ratio).round().to_int_clamped(1, 16_384)
  height = (shown_height * ratio).round().to_int_clamped(1, 16_384)
  if canvas.width == width and canvas.height == height { return false }
  canvas.width = width
  canvas.height = height
  true
}
