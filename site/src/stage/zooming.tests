// Zooming by the buttons, the keys, the wheel and a pinch.
import test_tabs { css, wait }
import ../helpers { glow_at, open_window, pinch, pixel_over, wait_until_still }

with test_tabs

test "zooming in far enough opens a story, and zooming out closes it" {
  set_time_limit(120s)
  tab = open_window()
  for _ in 0..4 {
    expect tab.count(css("article")) == 0
    tab.click("Zoom in")
    wait(2s)
  }

  expect tab.count(css("article")) == 1
  for _ in 0..8 { tab.press_in(css("canvas"), "-") }
  expect tab.count(css("article")) == 0
}

test "the plus key alone leads from the whole window to a story, and 0 leads back" {
  set_time_limit(120s)
  tab = open_window()
  for _ in 0..30 { tab.press_in(css("canvas"), "+") }
  expect tab.is_disabled("Zoom in")
  expect tab.count(css("article")) == 1
  tab.press_in(css("canvas"), "0")
  expect tab.count(css("article")) == 0 and tab.is_disabled("Zoom out")
}

test "the wheel interrupts a glide, and no story opens afterward" {
  tab = open_window()
  tab.press_in(css("canvas"), "enter")
  wait(600ms)
  tab.scroll_by(css("canvas"), 0.0, -50.0)
  wait_until_still()
  expect tab.count(css("article")) == 0 and tab.is_enabled("Zoom out")
}

test "a pinch zooms in on the shard under it, which has its verdict's color" {
  set_time_limit(120s)
  tab = open_window()
  (banished, _) = pixel_over(tab, false)
  (home, _) = pixel_over(tab, true)
  pinch(tab, banished, 12.0)
  expect glow_at(tab, banished) == :blue and tab.is_enabled("Zoom out")
  tab.click("Show all")
  wait_until_still()
  expect tab.is_disabled("Zoom out")
  pinch(tab, home, 12.0)
  expect glow_at(tab, home) == :gold
}
