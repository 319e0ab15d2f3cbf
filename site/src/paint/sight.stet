import browser
import ../court/filter { Filter }
import ../rose/camera { Camera, Frame }
import ../rose/geometry { Bounds, Point }
import ./pen { Pen }

// All that decides what the canvas shows.
pub data Sight { camera: Camera, frame: Frame, filter: Filter }

pub fn Sight.bounds(self) -> Bounds { @camera.in_view(@frame) }

// The screen's own pixels to each of the window's units.
pub fn Sight.sharpness(self) -> F64 { @camera.scale(@frame) * @frame.pixel_ratio }

// Sets the pen to draw in the window's units.
pub fn Sight.aim(self, pen: Pen) {
  origin = @camera.pixel_of(Point(0.0, 0.0), @frame)
  ratio = @frame.pixel_ratio
  pen.set_transform(@sharpness(), 0, 0, @sharpness(), origin.x * ratio, origin.y * ratio)
}
