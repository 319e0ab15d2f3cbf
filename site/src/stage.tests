import test_tabs { css }
import ./helpers { glow_at, open_window, pixel_over, settle, pinch }
import ./rose/geometry { Point }

with test_tabs

test "a pinch zooms in on the shard under it, which has its verdict's color" {
  tab = open_window()
  (banished, _) = pixel_over(tab, false)
  (home, _) = pixel_over(tab, true)
  pinch(tab, banished, 12.0)
  expect glow_at(tab, banished) == :blue and tab.is_enabled("Zoom out")
  tab.click("Show all")
  settle()
  expect tab.is_disabled("Zoom out")
  pinch(tab, home, 12.0)
  expect glow_at(tab, home) == :gold
}

test "a drag carries the glass with it" {
  tab = open_window()
  (home, _) = pixel_over(tab, true)
  pinch(tab, home, 12.0)
  tab.point_at(css("canvas"), home.x, home.y)
  tab.pointer_down()
  tab.point_at(css("canvas"), 700.0, 500.0)
  tab.pointer_up()
  settle()
  expect glow_at(tab, Point(700.0, 500.0)) == :gold
}
