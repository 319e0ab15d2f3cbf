import random
import test_tabs { css, wait }
import ../court/trial { Factor }
import ../helpers { open_window, pixel_over, point_at, wait_until_still }

with test_tabs

test "pointing at a shard names its trial" {
  tab = open_window()
  (pixel, trial) = pixel_over(tab, true)
  point_at(tab, pixel)
  expect tab.has_text(css(".caption strong"), "She goes home")
  expect tab.texts(css(".caption span")) == Factor.all.map(factor => trial.label(factor))
  tab.hover("Hear a trial")
  expect tab.count(css(".caption")) == 0
}

test "beside a lit band, the caption names the trial that a click opens" {
  set_time_limit(120s)
  tab = open_window()
  tab.click(css(".choice .name", text: "Rain"))
  tab.point_at(css("canvas"), 466.0, 328.0)  // The dim shard here has a high wind.
  named = tab.texts(css(".caption > *"))
  tab.pointer_down()
  tab.pointer_up()
  wait_until_still()
  expect tab.texts(css("article h2, article h3")) == named
  expect named[1] == "Rain"
}

test "wherever there's a caption, a click opens its trial, whatever the filter and the zoom" {
  set_time_limit(240s)
  tab = open_window()
  tab.set_reduced_motion(true)
  var rng = random.new(1386), captions = 0
  for weather in ["Rain", "Hail", "Snow"] {
    tab.click(css(".choice .name", text: weather))
    for presses in 0..8 {
      tab.press_in(css("canvas"), "0")
      for _ in 0..presses { tab.press("+") }
      tab.point_at(css("canvas"), F64(200 + rng.below(500)), F64(100 + rng.below(360)))
      named = tab.texts(css(".caption > *"))
      if named.is_empty() { continue }
      captions += 1
      tab.pointer_down()
      tab.pointer_up()
      wait(500ms)  // Any sooner, and the next click could make a double click.
      expect tab.texts(css("article h2, article h3")) == named
    }
  }

  expect captions >= 12  // Most of the window is glass.
}
