import test_tabs { css, wait }
import ../helpers { open_window, serial }

with test_tabs

test "the canvas is as sharp as each screen that its window is moved to" {
  set_time_limit(120s)
  tab = open_window("/?trial=93002")
  for (pixel_ratio, width) in [(2.0, "1856"), (1.5, "1392"), (1.0, "928"), (3.0, "1856")] {
    tab.resize(1280, 800, pixel_ratio: pixel_ratio)
    wait(250ms)
    expect tab.attribute(css("canvas"), "width") == width
  }
}

test "a resize frames the open story's scene at once, even in the middle of a zoom" {
  set_time_limit(120s)
  tab = open_window("/?trial=93002")
  tab.click("Zoom in")
  wait(300ms)
  tab.resize(1552, 600)
  for pause in [250ms, 4s] {
    wait(pause)
    expect serial(tab) == "Trial 93002"

    // The scene's red border is on either side of the reading spot.
    for x in [472.5, 727.5] {
      color = tab.color_at(css("canvas"), x, 160.0)
      expect color.r > 150 and color.g < 80
    }
  }
}
