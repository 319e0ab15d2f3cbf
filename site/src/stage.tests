import random
import test_tabs { BrowserTab, css, wait }
import ./helpers {
  Glow, drag, glow_at, open_window, pinch, pixel_over, point_at, scene_middle, serial,
  wait_until_still,
}
import ./rose/geometry { Point }

with test_tabs

test "a pinch zooms in on the shard under it, which has its verdict's color" {
  set_time_limit(120s)
  tab = open_window()
  (banished, _) = pixel_over(tab, false)
  (home, _) = pixel_over(tab, true)
  pinch(tab, banished, 12.0)
  expect glow_at(tab, banished) == :blue and tab.is_enabled("Zoom out")
  tab.click("Show all")
  wait_until_still()
  expect tab.is_disabled("Zoom out")
  pinch(tab, home, 12.0)
  expect glow_at(tab, home) == :gold
}

test "a drag carries the glass with it" {
  tab = open_window()
  (home, _) = pixel_over(tab, true)
  pinch(tab, home, 12.0)
  drag(tab, home, Point(700.0, 500.0))
  wait_until_still()
  expect glow_at(tab, Point(700.0, 500.0)) == :gold
}

test "pointing at a shard names its trial" {
  tab = open_window()
  (pixel, trial) = pixel_over(tab, true)
  point_at(tab, pixel)
  expect tab.has_text(css(".caption strong"), "She goes home")
  expect tab.texts(css(".caption span")) == Factor.all.map(factor => trial.label(factor))
  tab.hover("Hear a trial")
  expect tab.count(css(".caption")) == 0
}

test "beside a lit band, the caption names the trial that a click opens" {
  set_time_limit(120s)
  tab = open_window()
  tab.click(css(".choice .name", text: "Rain"))
  tab.point_at(css("canvas"), 466.0, 328.0)  // The dim shard here has a high wind.
  named = tab.texts(css(".caption > *"))
  tab.pointer_down()
  tab.pointer_up()
  wait_until_still()
  expect tab.texts(css("article h2, article h3")) == named
  expect named[1] == "Rain"
}

test "wherever there's a caption, a click opens its trial, whatever the filter and the zoom" {
  set_time_limit(240s)
  tab = open_window()
  tab.set_reduced_motion(true)
  var rng = random.new(1386), captions = 0
  for weather in ["Rain", "Hail", "Snow"] {
    tab.click(css(".choice .name", text: weather))
    for presses in 0..8 {
      tab.press_in(css("canvas"), "0")
      for _ in 0..presses { tab.press("+") }
      tab.point_at(css("canvas"), F64(200 + rng.below(500)), F64(100 + rng.below(360)))
      named = tab.texts(css(".caption > *"))
      if named.is_empty() { continue }
      captions += 1
      tab.pointer_down()
      tab.pointer_up()
      wait(500ms)  // Any sooner, and the next click could make a double click.
      expect tab.texts(css("article h2, article h3")) == named
    }
  }

  expect captions >= 12  // Most of the window is glass.
}

test "a touch that's interrupted opens nothing, and the next tap still works" {
  tab = open_window()
  tab.finger_down(css("canvas"), 300.0, 250.0)
  tab.cancel_touch()
  wait_until_still()
  expect tab.is_disabled("Zoom out")
  tab.tap(css("canvas"))
  wait_until_still()
  expect tab.count(css("article")) == 1
}

test "dragging another scene above the story changes the story to match" {
  tab = open_window("/?trial=93002")
  tab.point_at(css("canvas"), 880.0, 270.0)
  neighbor = tab.texts(css(".caption span"))
  expect neighbor.size == 5 and neighbor != tab.texts(css("article h3"))
  tab.pointer_down()
  point_at(tab, scene_middle)
  tab.pointer_up()
  expect tab.texts(css("article h3")) == neighbor
}

test "a double click opens the shard that its first click chose" {
  tab = open_window()
  (pixel, trial) = pixel_over(tab, true)
  point_at(tab, pixel)
  for _ in 0..2 {
    tab.pointer_down()
    tab.pointer_up()
    wait(270ms)
  }

  wait_until_still()
  expect serial(tab) == "Trial {trial.number().zero_pad(5)}"
}

// The jurors' coats, from Odo to Ysabeau, in a scene that's framed above its story.
fn coats(tab: BrowserTab) -> List<Glow> {
  List.filled_by(9, seat => glow_at(tab, Point(scene_middle.x + 23.5 * F64(seat - 4), 247.0)))
}

test "the scene shows how each juror voted, and slides back out from under its story" {
  tab = open_window("/?trial=92417")
  all_but_odo: List<Glow> = [:blue, :gold, :gold, :gold, :gold, :gold, :gold, :gold, :gold]
  expect coats(tab) == all_but_odo
  drag(tab, scene_middle, Point(scene_middle.x, 400.0))
  wait(250ms)
  expect coats(tab) != all_but_odo
  wait_until_still()
  expect coats(tab) == all_but_odo
}

test "the canvas is as sharp as each screen that its window is moved to" {
  set_time_limit(120s)
  tab = open_window("/?trial=93002")
  for (pixel_ratio, width) in [(2.0, "1856"), (1.5, "1392"), (1.0, "928"), (3.0, "1856")] {
    tab.resize(1280, 800, pixel_ratio: pixel_ratio)
    wait(250ms)
    expect tab.attribute(css("canvas"), "width") == width
  }
}
