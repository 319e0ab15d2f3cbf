// Paints the shards. A hundred thousand are too many for one frame, so each light is painted onto a
// tile of its own, a few at a time, and the frame is put together from the tiles.
import browser
import ../court/census { every_trial }
import ../rose/glazing { Glazing, trial_in }
import ../rose/tracery { Tier, lights }
import ./colors { glass_color }
import ./pen { Pen, path_of, spare_canvas }
import ./sight { Sight }

const tiles_a_frame = 5

// Going from the hub outward makes the light seem to spread through the window.
const painting_order =
  List.filled_by(lights.size, index => index).sorted_by(index => Int(lights[index].tier))

type Tile { picture: HTMLCanvasElement, sharpness: F64 }

pub type Glass { shapes: List<List<Path2D>>, tiles: List<Tile?> }

pub fn Glass.new(glazing: Glazing) -> Glass {
  Glass {
    shapes: Tier.all.map(tier => glazing.shards(tier).map(shard => path_of(shard.outline))),
    tiles: List.filled(lights.size, none),
  }
}

fn Glass.paint_tile(self, index: Int, sharpness: F64) -> Tile {
  light = lights[index]
  box = light.bounds
  pen = spare_canvas((box.right - box.left) * sharpness, (box.bottom - box.top) * sharpness)
  pen.scale(sharpness, sharpness)
  pen.translate(-box.left, -box.top)
  pen.rotate(light.angle)
  for shard_index, shape in @shapes[Int(light.tier)] {
    trial = trial_in(index, shard_index)
    pen.fill_style = glass_color(trial.number(), every_trial.votes(trial))
    pen.fill(shape)
  }

  Tile { picture: pen.canvas, sharpness }
}

// Repaints a few of the tiles that are out of date, and returns whether that was all of them.
pub fn Glass.refresh(edit self, sight: Sight) -> Bool {
  var repainted = 0
  for index in painting_order {
    sharpness = 2.0 * sight.sharpness()
    if @tiles[index] is some(tile) and tile.sharpness == sharpness { continue }
    if repainted == tiles_a_frame { return false }
    @tiles[index] = @paint_tile(index, sharpness)
    repainted += 1
  }

  true
}

pub fn Glass.paint(self, pen: Pen, sight: Sight) {
  sight.aim(pen)
  for index, light in lights {
    tile = @tiles[index] else continue
    (width, height) = (F64(tile.picture.width), F64(tile.picture.height))
    pen.draw_image(
      tile.picture,
      light.bounds.left,
      light.bounds.top,
      width / tile.sharpness,
      height / tile.sharpness,
    )
  }
}
