// Reads the shards' colors back from the canvas, all over the window.
import test_tabs { BrowserTab, css }
import ./court/hearing { hold }
import ./court/trial { Trial }
import ./helpers { Glow, frame_of, glow_at, open_window, pinch, wait_until_still }
import ./rose/camera { Camera }
import ./rose/geometry { Bounds, Point }
import ./rose/glazing { Glazing }

with test_tabs

data Sample { trial: Trial, pixel: Point, glow: Glow }

// In each opening that's in view, this takes a few shards of each glow, from all over it.
fn samples(tab: BrowserTab, lens: Camera, is_lit: fn(Trial) -> Bool) -> List<Sample> {
  (frame, rose) = (frame_of(tab), Glazing())
  canvas = Bounds { left: 0.0, top: 0.0, right: frame.width, bottom: frame.height }.grown(-2.0)
  var chosen = List<Sample>()
  for light in 0..100 {
    var taken = [0; 3]
    for step in 0..1000 {
      trial = Trial.numbered(1000 * light + (37 * light + 617 * step) % 1000)
      pixel = lens.pixel_of(rose.shard_of(trial).room.center, frame)
      if not canvas.contains(pixel) { continue }
      glow: Glow = if not is_lit(trial) {
        :dark
      } else if hold(trial).acquits() {
        :gold
      } else {
        :blue
      }

      taken[Int(glow)] += 1
      if taken[Int(glow)] <= 4 { chosen.push(Sample { trial, pixel, glow }) }
    }
  }

  chosen
}

fn miscolored(tab: BrowserTab, shards: [Sample]) -> List<Int> {
  shards.filter(shard => glow_at(tab, shard.pixel) != shard.glow).map(shard => shard.trial.number())
}

// The screen is fine enough for each shard to have a pixel to itself.
fn open_large_window() -> BrowserTab {
  tab = open_window()
  tab.resize(1952, 1600, pixel_ratio: 2.0)
  wait_until_still()
  tab
}

test "while the whole window shows, every opening is gold just where she goes home" {
  set_time_limit(240s)
  tab = open_large_window()
  shards = samples(tab, Camera {}, _ => true)
  expect shards.size > 750 and miscolored(tab, shards) == []

  tab.click(css(".choice .name", text: "Rain"))
  wait_until_still()
  in_rain = samples(tab, Camera {}, trial => trial.weather is :rain)
  expect in_rain.size > 1100 and miscolored(tab, in_rain) == []
}

test "the colors stay true on the way in" {
  set_time_limit(240s)
  tab = open_window()
  zoom = each(5.0, 12.0)  // One view is made of the sharper tiles, and the other of single shards.
  for pixel in [Point(300.0, 250.0), Point(660.0, 540.0)] {
    pinch(tab, pixel, zoom)
    shards = samples(tab, Camera {}.dragged(pixel, pixel, zoom, frame_of(tab)), _ => true)
    expect shards.size >= 16 and miscolored(tab, shards) == []
    tab.reload()
  }
}
