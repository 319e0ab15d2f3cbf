// Which part of the window is in view.
import ./geometry { Bounds, Point }
import ./tracery { rose_radius }

// The canvas's size, in CSS pixels.
pub data Frame { width: F64, height: F64, pixel_ratio: F64 = 1.0 }

pub fn Frame.middle(self) -> Point { Point(@width / 2.0, @height / 2.0) }

// The pixels to each of the window's units, when all of it just fits.
fn Frame.fitted_scale(self) -> F64 { 0.49 * min(@width, @height) / rose_radius }

// `center` is the point of the window in the middle of the frame. A zoom of 1 shows all of it.
pub data Camera { center: Point = Point(0.0, 0.0), zoom: F64 = 1.0 }

pub fn Camera.scale(self, frame: Frame) -> F64 { @zoom * frame.fitted_scale() }

pub fn Camera.point_under(self, pixel: Point, frame: Frame) -> Point {
  (middle, scale) = (frame.middle(), @scale(frame))
  Point(@center.x + (pixel.x - middle.x) / scale, @center.y + (pixel.y - middle.y) / scale)
}

pub fn Camera.pixel_of(self, point: Point, frame: Frame) -> Point {
  (middle, scale) = (frame.middle(), @scale(frame))
  Point(middle.x + (point.x - @center.x) * scale, middle.y + (point.y - @center.y) * scale)
}

pub fn Camera.in_view(self, frame: Frame) -> Bounds {
  first = @point_under(Point(0.0, 0.0), frame)
  last = @point_under(Point(frame.width, frame.height), frame)
  Bounds { left: first.x, top: first.y, right: last.x, bottom: last.y }
}
