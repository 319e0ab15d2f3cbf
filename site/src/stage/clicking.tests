// Clicks and taps on the glass.
import test_tabs { css, wait }
import ../helpers {
  click_at, on_canvas, open_window, pixel_over, point_at, serial, sky_of, wait_until_still,
}

with test_tabs

test "clicking a shard opens its own story, under a sky of its verdict's color" {
  set_time_limit(120s)
  tab = open_window()
  goes_home = each(true, false)
  (pixel, trial) = pixel_over(tab, goes_home)
  click_at(tab, pixel)
  expect serial(tab) == "Trial {trial.number().zero_pad(5)}"
  expect tab.has_text(
    css("article h2"),
    if goes_home { "She goes home" } else { "She is banished" },
  )
  expect sky_of(tab) == (if goes_home { :gold } else { :blue })
  tab.press("escape")
  wait_until_still()
  expect tab.count(css("article")) == 0 and tab.is_disabled("Zoom out")
}

test "a double click opens the shard that its first click chose" {
  tab = open_window()
  (pixel, trial) = pixel_over(tab, true)
  point_at(tab, pixel)
  for _ in 0..2 {
    tab.pointer_down()
    tab.pointer_up()
    wait(270ms)
  }

  wait_until_still()
  expect serial(tab) == "Trial {trial.number().zero_pad(5)}"
}

test "a touch that's interrupted opens nothing, and the next tap still works" {
  tab = open_window()
  tab.finger_down(css("canvas"), 300.0, 250.0)
  tab.cancel_touch()
  wait_until_still()
  expect tab.is_disabled("Zoom out")
  tab.tap(css("canvas"))
  wait_until_still()
  expect tab.count(css("article")) == 1
}

test "a click opens nothing with the right button, or outside the rim" {
  set_time_limit(120s)
  tab = open_window("/", 1440, 900)
  shard = on_canvas(tab, 1000.0, 300.0)
  point_at(tab, shard)
  tab.right_click(css("canvas"))
  wait_until_still()
  expect serial(tab) is none
  click_at(tab, on_canvas(tab, 400.0, 850.0))
  expect serial(tab) is none
  click_at(tab, shard)
  expect serial(tab) == "Trial 11964"
}
