// Puts a whole frame together, and keeps what's worth keeping between frames.
import browser
import ../rose/glazing { Glazing }
import ./finish { paint_spotlight }
import ./glass { Glass }
import ./pen { Pen, pen_of, spare_canvas }
import ./scenes { Scenes }
import ./sight { Sight }
import ./stone { Stone }

const glow_size = 160.0

pub type Painter {
  pen: Pen,
  glow: Pen,
  stone: Stone,
  glass: Glass,
  scenes: Scenes,
  spotlight: F64 = 0.0,
}

pub fn Painter.new(canvas: HTMLCanvasElement, glazing: Glazing) -> Painter {
  Painter {
    pen: pen_of(canvas),
    glow: spare_canvas(glow_size, glow_size),
    stone: Stone(),
    glass: Glass(glazing),
    scenes: Scenes(),
  }
}

// Returns false if the picture needs more frames to be complete.
pub fn Painter.paint(edit self, sight: Sight, glazing: Glazing) -> Bool {
  is_complete = @glass.refresh(sight)
  @wipe(sight)
  @stone.paint(@pen, sight)
  @glass.paint(@pen, sight, glazing)
  @scenes.paint(@pen, sight, glazing)
  @add_glow(0.5 - 0.06 * sight.camera.zoom)

  trial = sight.open_trial else {
    @spotlight = 0.0
    return is_complete
  }

  // The spotlight comes up over a few frames.
  @spotlight = min(@spotlight + 0.125, 1.0)
  paint_spotlight(@pen, sight, glazing.shard_of(trial), @spotlight)
  is_complete and @spotlight == 1.0
}

fn Painter.wipe(self, sight: Sight) {
  canvas = @pen.canvas
  width = (sight.frame.width * sight.frame.pixel_ratio).round()
  height = (sight.frame.height * sight.frame.pixel_ratio).round()
  if F64(canvas.width) != width { canvas.width = width }
  if F64(canvas.height) != height { canvas.height = height }
  @pen.image_smoothing_quality = :medium
  @pen.reset_transform()
  @pen.clear_rect(0, 0, width, height)
}

// From a distance, bright glass bleeds over the stone. A small, blurred copy does the same.
fn Painter.add_glow(self, strength: F64) {
  if strength <= 0.0 { return }
  (pen, glow) = (@pen, @glow)
  glow.clear_rect(0, 0, glow_size, glow_size)
  glow.filter = "blur(1.5px) contrast(1.4)"
  glow.draw_image(pen.canvas, 0, 0, glow_size, glow_size)
  pen.save()
  pen.reset_transform()
  pen.global_composite_operation = :screen
  pen.global_alpha = strength
  pen.draw_image(glow.canvas, 0, 0, pen.canvas.width, pen.canvas.height)
  pen.restore()
}
