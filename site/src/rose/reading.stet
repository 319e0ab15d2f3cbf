// When a shard is near enough for its story to be told, and how it's framed above that story.
import ./camera { Camera, Frame }
import ./geometry { Bounds, Circle, Point }

pub const story_zoom = 100.0

// The story of the scene that's here lies just beneath it.
pub fn reading_spot(frame: Frame) -> Point { Point(frame.width / 2.0, frame.clear_height() / 2.0) }

pub fn close_up(scene: Circle, frame: Frame) -> Camera {
  radius = 0.475 * min(frame.width, frame.clear_height())
  zoom = max(story_zoom, radius / scene.radius / frame.fitted_scale())
  Camera.placing(scene.center, reading_spot(frame), zoom, frame)
}

// Whether the square about a scene reaches onto the canvas, even if a story covers it there.
pub fn is_in_sight(scene: Circle, camera: Camera, frame: Frame) -> Bool {
  camera.in_view(frame).grown(scene.radius).contains(scene.center)
}

// Whether the scene is clear of the story and the canvas's edges. For a large one, its middle is
// enough, so that someone can look at a detail in peace.
pub fn is_in_the_clear(scene: Circle, camera: Camera, frame: Frame) -> Bool {
  margin = min(scene.radius * camera.scale(frame), frame.clear_height() / 4.0)
  clear = Bounds { left: 0.0, top: 0.0, right: frame.width, bottom: frame.clear_height() }
  clear.grown(-margin).contains(camera.pixel_of(scene.center, frame))
}
