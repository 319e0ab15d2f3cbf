// Paints the leaded scenes.
import browser
import ../art/piece { Finish, Piece, ink }
import ../art/scene { Layer, scene_of, scene_radius }
import ../rose/geometry { Circle, origin }
import ../rose/glazing { Glazing }
import ../rose/tracery { hub_radius, lights }
import ./colors { veil }
import ./finish { mottle, paint_ties }
import ./pen { Pen, add_circle, path_of, spare_canvas }
import ./sight { Sight }
import ../court/trial { Trial }
import ../rose/cutting { Shard }

const lead_width = 1.3

// Scenes fade in between these two zooms.
const faintest_zoom = 28.0
const clearest_zoom = 40.0

// A scene that's no wider than this on the screen is stamped from ready-made pictures of its
// layers, since hundreds may be in view. A larger one is drawn piece by piece, to keep it sharp.
const stamp_size = 224.0

type Shape { path: Path2D, color: Text, finish: Finish }
type Drawing { shapes: List<Shape>, stamp: HTMLCanvasElement }

fn shape_of(piece: Piece) -> Shape {
  (base, right, down) = (piece.placement.base, piece.placement.right, piece.placement.down)
  path = Path2D()
  path.add_path(
    Path2D(piece.path),
    a: right.x,
    b: right.y,
    c: down.x,
    d: down.y,
    e: base.x,
    f: base.y,
  )
  Shape { path, color: piece.color, finish: piece.finish }
}

fn draw(pen: Pen, shapes: [Shape]) {
  pen.line_join = :round
  pen.line_cap = :round
  for shape in shapes {
    match shape.finish {
      :glass => {
        pen.fill_style = shape.color
        pen.fill(shape.path)
        pen.stroke_style = ink
        pen.line_width = lead_width
      }
      :line(width) => {
        pen.stroke_style = shape.color
        pen.line_width = width
      }
    }

    pen.stroke(shape.path)
  }
}

fn Drawing.new(layer: Layer) -> Drawing {
  shapes = layer.picture().map(piece => shape_of(piece))
  pen = spare_canvas(stamp_size, stamp_size)
  middle = stamp_size / 2.0
  pen.set_transform(middle / scene_radius, 0, 0, middle / scene_radius, middle, middle)
  draw(pen, shapes)
  Drawing { shapes, stamp: pen.canvas }
}

pub type Scenes { drawings: Map<Layer, Drawing>, mottle: CanvasPattern }

pub fn Scenes.new() -> Scenes { Scenes { drawings: Map(), mottle: mottle() } }

fn Scenes.paint_layers(edit self, pen: Pen, sight: Sight, layers: [Layer], room: Circle) {
  (scale, width) = (room.radius / scene_radius, 2.0 * scene_radius)
  is_small = 2.0 * room.radius * sight.sharpness() <= stamp_size
  pen.transform(scale, 0, 0, scale, room.center.x, room.center.y)
  for layer in layers {
    if not @drawings.has(layer) { @drawings[layer] = Drawing(layer) }
    drawing = @drawings.get(layer) else panic("it has just been added")
    if is_small {
      pen.draw_image(drawing.stamp, -scene_radius, -scene_radius, width, width)
    } else {
      draw(pen, drawing.shapes)
    }
  }

  sight.aim(pen)
}

fn Scenes.paint_hub(edit self, pen: Pen, sight: Sight) {
  @paint_layers(pen, sight, [:emblem], Circle { center: origin, radius: hub_radius })
  if sight.filter.picks.is_empty() { return }
  cover = Path2D()
  add_circle(cover, origin, hub_radius)
  pen.fill_style = veil
  pen.fill(cover)
}

fn Scenes.paint_trial(edit self, pen: Pen, sight: Sight, trial: Trial, shard: Shard) {
  paint_ties(pen, shard)
  inside_lead = Circle { ..shard.room, radius: 0.95 * shard.room.radius }
  @paint_layers(pen, sight, scene_of(trial), inside_lead)
  if sight.is_lit(trial) { pen.fill_style = @mottle } else { pen.fill_style = veil }
  pen.fill(path_of(shard.inside_lead()))
}

pub fn Scenes.paint(edit self, pen: Pen, sight: Sight, glazing: Glazing) {
  view = sight.bounds()
  sight.aim(pen)
  if view.grown(hub_radius).contains(origin) { @paint_hub(pen, sight) }

  clarity = (sight.camera.zoom - faintest_zoom) / (clearest_zoom - faintest_zoom)
  if clarity <= 0.0 { return }
  pen.global_alpha = min(clarity, 1.0)
  for index in 0..lights.size {
    for trial in glazing.in_view(index, view) {
      @paint_trial(pen, sight, trial, glazing.shard_of(trial))
    }
  }

  pen.global_alpha = 1
}
