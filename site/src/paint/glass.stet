// Paints the shards. A hundred thousand are too many for one frame, so each light is painted onto a
// tile of its own, a few at a time, and a distant view is put together from the tiles. From close
// up, few enough are in view to paint them one by one.
import browser
import ../court/census { every_trial }
import ../court/filter { Filter }
import ../court/trial { Trial }
import ../rose/cutting { Shard, shards_per_light }
import ../rose/glazing { Glazing, trial_in }
import ../rose/tracery { Light, Tier, lights }
import ./colors { glass_color }
import ./pen { Pen, path_of, spare_canvas }
import ./sight { Sight }

const tiles_a_frame = 4
const close_zoom = 9.0

// Going from the hub outward makes the light seem to spread through the window.
const painting_order =
  List.filled_by(lights.size, index => index).sorted_by(index => Int(lights[index].tier))

type Tile { picture: HTMLCanvasElement, sharpness: F64, filter: Filter }

pub type Glass { shapes: List<List<Path2D>>, tiles: List<Tile?> }

pub fn Glass.new(glazing: Glazing) -> Glass {
  Glass {
    shapes: Tier.all.map(tier => glazing.shards(tier).map(shard => path_of(shard.inside_lead()))),
    tiles: List.filled(lights.size, none),
  }
}

// The pen has to be turned to the light's angle already.
fn Glass.paint_shard(self, pen: Pen, light: Light, trial: Trial, is_lit: Bool) {
  pen.fill_style = glass_color(trial.number(), every_trial.votes(trial), is_lit)
  pen.fill(@shapes[Int(light.tier)][trial.number() % shards_per_light])
}

fn Glass.paint_tile(self, index: Int, sharpness: F64, filter: Filter) -> Tile {
  light = lights[index]
  box = light.bounds
  pen = spare_canvas((box.right - box.left) * sharpness, (box.bottom - box.top) * sharpness)
  pen.scale(sharpness, sharpness)
  pen.translate(-box.left, -box.top)
  pen.rotate(light.angle)
  for shard in 0..shards_per_light {
    trial = trial_in(index, shard)
    @paint_shard(pen, light, trial, filter.allows(trial))
  }

  // Shards this small are mostly edge, and half transparent, so they need a second coat.
  pen.reset_transform()
  pen.draw_image(pen.canvas, 0, 0)
  Tile { picture: pen.canvas, sharpness, filter }
}

// Tiles come in two sizes. Only those in a zoomed view are the larger, which bounds their memory.
fn sharpness_for(light: Light, sight: Sight) -> F64 {
  is_magnified = sight.camera.zoom > 2.2 and light.bounds.overlaps(sight.bounds())
  fitted = sight.frame.fitted_scale() * sight.frame.pixel_ratio
  if is_magnified { min(6.0 * fitted, 3000.0) } else { min(2.0 * fitted, 1400.0) }
}

// Repaints a few of the tiles that are out of date, and returns whether that was all of them.
pub fn Glass.refresh(edit self, sight: Sight) -> Bool {
  var repainted = 0
  for index in painting_order {
    sharpness = sharpness_for(lights[index], sight)
    if @tiles[index] is some(tile) and tile.sharpness == sharpness and tile.filter == sight.filter {
      continue
    }

    if repainted == tiles_a_frame { return false }

    // Browsers are slow to free a canvas that's merely forgotten.
    if @tiles[index] is some(stale) { stale.picture.width = 0 }
    @tiles[index] = @paint_tile(index, sharpness, sight.filter)
    repainted += 1
  }

  true
}

pub fn Glass.paint(self, pen: Pen, sight: Sight, glazing: Glazing) {
  view = sight.bounds()
  for index, light in lights {
    if not light.bounds.overlaps(view) { continue }
    sight.aim(pen)
    if sight.camera.zoom >= close_zoom {
      pen.rotate(light.angle)
      for trial in glazing.in_view(index, view) {
        @paint_shard(pen, light, trial, sight.is_lit(trial))
      }
    } else if @tiles[index] is some(tile) {
      pen.translate(light.bounds.left, light.bounds.top)
      pen.scale(1.0 / tile.sharpness, 1.0 / tile.sharpness)
      pen.draw_image(tile.picture, 0, 0)
    }
  }
}
