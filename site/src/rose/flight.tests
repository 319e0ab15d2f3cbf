import ./geometry { Point }

const stops = [
  Camera {},
  Camera { zoom: 4.0 },
  Camera { center: Point(0.5, 0.2), zoom: 300.0 },
  Camera { center: Point(-0.4, 0.9), zoom: 250.0 },
]

test "a flight neither starts nor ends with a jump" {
  flight = Flight(stops[each(0..4)], stops[each(0..4)])
  for (progress, stop) in [(0.0, flight.from), (0.9999, flight.to)] {
    lens = flight.camera_at(progress)
    expect lens.center.distance_to(stop.center) < 1e-5 and lens.zoom.is_near(stop.zoom, 0.01)
  }

  expect flight.milliseconds() < 3000.0
}

test "a flight across the window backs away on the way" {
  expect Flight(stops[2], stops[3]).camera_at(0.5).zoom < 3.0
}
