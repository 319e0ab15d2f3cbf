const screen = Frame { width: 900.0, height: 800.0 }

test "the glass under the pointer stays under it" {
  (from, to) = (Point(600.0, 250.0), Point(580.0, 300.0))
  held = Camera {}.point_under(from, screen)
  moved = Camera {}.dragged(from, to, 5.0, screen)
  expect moved.zoom == 5.0 and moved.pixel_of(held, screen).distance_to(to) < 1e-6
}

test "no gestures can lose the window" (gestures: List<(i16, i16, u8)>) {
  var lens = Camera {}
  for (x, y, growth) in gestures {
    lens = lens.dragged(screen.middle(), Point(F64(x), F64(y)), F64(growth) / 32.0, screen)
    expect 1.0 <= lens.zoom <= deepest_zoom and lens.center.distance_to(origin) < rose_radius
  }
}
