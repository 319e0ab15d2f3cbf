const scene = Circle { center: Point(0.3, -1.05), radius: 0.002 }
const desk = Frame { width: 900.0, height: 800.0, story_height: 400.0 }

test "a close-up fills the space above the story" {
  lens = close_up(scene, desk)
  expect lens.pixel_of(scene.center, desk).distance_to(Point(450.0, 200.0)) < 1e-6
  expect (scene.radius * lens.scale(desk)).is_near(190.0, 1e-6)
  expect is_in_the_clear(scene, lens, desk)
}

expect not is_in_the_clear(
  scene,
  Camera.placing(scene.center, Point(450.0, 390.0), 150.0, desk),
  desk,
)
