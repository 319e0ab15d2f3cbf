// Tells the visit how large and how sharp the canvas is.
import browser
import ../rose/camera { Frame }
import ../visit

// Any more pixels than this would slow the painting, and nobody would see the difference.
const finest_pixel_ratio = 2.0

pub fn keep_measured(canvas: HTMLCanvasElement) {
  measure_on_each_screen(canvas)
  ResizeObserver(_ => measure(canvas)).observe(canvas)
}

// Moving to another screen can change the pixel ratio, and leave the canvas's size alone.
action measure_on_each_screen(canvas: HTMLCanvasElement) {
  restart if running

  loop {
    measure(canvas)
    _ = await window.match_media("(resolution: {window.device_pixel_ratio}dppx)").next_change()
  }
}

fn measure(canvas: HTMLCanvasElement) {
  (width, height) = (F64(max(canvas.client_width, 1)), F64(max(canvas.client_height, 1)))
  visit.resize(Frame {
    width,
    height,
    story_height: story_height(width, height),
    pixel_ratio: window.device_pixel_ratio.clamp(1.0, finest_pixel_ratio),
  })
}

// The story is given just this much of the canvas, and each scene is framed above it.
fn story_height(width: F64, height: F64) -> F64 {
  // This matches app.css, where a narrow screen has the story below the canvas and not over it.
  if Window.matches_media("(width < 60rem)") { return 0.0 }

  // The longest story fits in 928 by 330 pixels, and narrower columns need more lines.
  min(height / 2.0, 330.0 + max(0.0, 928.0 - width) / 2.0)
}
