import browser
import ../court/filter { Filter }
import ../court/trial { Trial }
import ../rose/camera { Camera, Frame }
import ../rose/geometry { Bounds, origin }
import ./pen { Pen }

// All that decides what the canvas shows.
pub data Sight { camera: Camera, frame: Frame, filter: Filter, open_trial: Trial? }

pub fn Sight.bounds(self) -> Bounds { @camera.in_view(@frame) }

// The screen's own pixels to each of the window's units.
pub fn Sight.sharpness(self) -> F64 { @camera.scale(@frame) * @frame.pixel_ratio }

// Sets the pen to draw in the window's units.
pub fn Sight.aim(self, pen: Pen) {
  hub = @camera.pixel_of(origin, @frame)
  ratio = @frame.pixel_ratio
  pen.set_transform(@sharpness(), 0, 0, @sharpness(), hub.x * ratio, hub.y * ratio)
}

// The open trial is always lit, since a what-if, an undo or a click can lead outside the filter.
pub fn Sight.is_lit(self, trial: Trial) -> Bool { @filter.allows(trial) or @open_trial == trial }
