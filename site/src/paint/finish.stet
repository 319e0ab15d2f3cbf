// The touches that make a shard look like old glass from close up.
import browser
import random
import ../rose/cutting { Shard }
import ./colors { lead, veil }
import ./pen { Pen, path_of, spare_canvas }
import ./sight { Sight }

const mottle_cells = 64
const mottle_cell_size = 0.0005

// A few pixels of light and shade, which blur into the streaks of blown glass when enlarged.
pub fn mottle() -> CanvasPattern {
  pen = spare_canvas(F64(mottle_cells), F64(mottle_cells))
  var rng = random.new(1386)
  for cell in 0..mottle_cells * mottle_cells {
    tone = if rng.chance(0.5) { "255 246 220" } else { "40 10 30" }
    pen.fill_style = "rgb({tone} / {rng.below(17)}%)"
    pen.fill_rect(cell % mottle_cells, cell / mottle_cells, 1, 1)
  }

  pattern = pen.create_pattern(pen.canvas, "repeat") else panic("the canvas isn't empty")
  size = mottle_cell_size
  pattern.set_transform(a: size, b: -size, c: size / 3.0, d: size / 2.0)
  pattern
}

// Strips of lead tie a scene to the longer sides of its shard.
pub fn paint_ties(pen: Pen, shard: Shard) {
  (center, corners) = (shard.room.center, shard.outline.corners)
  pen.begin_path()
  for at, corner in corners {
    next = corners[(at + 1) % corners.size]
    if corner.distance_to(next) < 0.6 * shard.room.radius { continue }
    for end in [corner, corner.toward(next, 0.5)] {
      pen.move_to(center.x, center.y)
      pen.line_to(end.x, end.y)
    }
  }

  pen.line_cap = :butt
  pen.line_width = shard.room.radius * 0.022
  pen.stroke_style = lead
  pen.stroke()
}

// Shades all of the view but one shard, so that it's plain whose story is being told.
pub fn paint_spotlight(pen: Pen, sight: Sight, shard: Shard, strength: F64) {
  view = sight.bounds()
  surroundings = path_of(shard.outline)
  surroundings.rect(view.left, view.top, view.right - view.left, view.bottom - view.top)
  sight.aim(pen)
  pen.global_alpha = 0.7 * strength
  pen.fill_style = veil
  pen.fill(surroundings, :evenodd)
  pen.global_alpha = 1
}
