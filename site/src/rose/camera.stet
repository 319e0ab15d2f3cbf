// Which part of the window is in view.
import ./geometry { Bounds, Point, origin }
import ./tracery { rose_radius }

// The canvas's size, in CSS pixels. An open story may cover `story_height` of it, at the bottom.
pub data Frame { width: F64, height: F64, pixel_ratio: F64 = 1.0, story_height: F64 = 0.0 }

pub fn Frame.clear_height(self) -> F64 { @height - @story_height }

pub fn Frame.middle(self) -> Point { Point(@width / 2.0, @height / 2.0) }

// The pixels to each of the window's units, when all of it just fits.
pub fn Frame.fitted_scale(self) -> F64 { 0.49 * min(@width, @height) / rose_radius }

// `center` is the point of the window in the middle of the frame. A zoom of 1 shows all of it.
pub data Camera { center: Point = origin, zoom: F64 = 1.0 }

pub fn Camera.scale(self, frame: Frame) -> F64 { @zoom * frame.fitted_scale() }

pub fn Camera.point_under(self, pixel: Point, frame: Frame) -> Point {
  (middle, scale) = (frame.middle(), @scale(frame))
  Point(@center.x + (pixel.x - middle.x) / scale, @center.y + (pixel.y - middle.y) / scale)
}

pub fn Camera.pixel_of(self, point: Point, frame: Frame) -> Point {
  (middle, scale) = (frame.middle(), @scale(frame))
  Point(middle.x + (point.x - @center.x) * scale, middle.y + (point.y - @center.y) * scale)
}

pub fn Camera.in_view(self, frame: Frame) -> Bounds {
  first = @point_under(Point(0.0, 0.0), frame)
  last = @point_under(Point(frame.width, frame.height), frame)
  Bounds { left: first.x, top: first.y, right: last.x, bottom: last.y }
}

pub const deepest_zoom = 800.0

// The further out the camera is, the nearer it stays to the hub, so the window can't be lost.
pub fn Camera.within_limits(self) -> Camera {
  zoom = @zoom.clamp(1.0, deepest_zoom)
  leash = rose_radius * (1.0 - 1.0 / zoom)
  distance = origin.distance_to(@center)
  Camera {
    zoom,
    center: if distance > leash { origin.toward(@center, leash / distance) } else { @center },
  }
}

// Returns the camera that draws a point of the window at the given pixel.
pub fn Camera.placing(point: Point, pixel: Point, zoom: F64, frame: Frame) -> Camera {
  allowed = zoom.clamp(1.0, deepest_zoom)
  offset = Camera { zoom: allowed }.point_under(pixel, frame)
  Camera { zoom: allowed, center: Point(point.x - offset.x, point.y - offset.y) }.within_limits()
}

// What was under the pixel `from` ends up under `to`, and everything grows about it.
pub fn Camera.dragged(self, from: Point, to: Point, growth: F64, frame: Frame) -> Camera {
  Camera.placing(@point_under(from, frame), to, @zoom * growth, frame)
}
