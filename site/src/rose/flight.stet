// A glide from one view to another, which backs away just far enough to show where it's going. The
// curve is from van Wijk and Nuij, "Smooth and efficient zooming and panning" (2003).
import ./camera { Camera }
import ./tracery { rose_radius }

// The camera follows a hyperbola, between the angles `start` and `end`.
pub type Flight { from: Camera, to: Camera, distance: F64, start: F64, end: F64 }

fn span_of(camera: Camera) -> F64 { 2.0 * rose_radius / camera.zoom }

pub fn Flight.new(from: Camera, to: Camera) -> Flight {
  // The curve is undefined for a flight that only zooms.
  distance = max(from.center.distance_to(to.center), 1e-9)
  (first, last) = (span_of(from), span_of(to))
  (widening, travel) = (last * last - first * first, 4.0 * distance * distance)
  start = -((widening + travel) / (4.0 * first * distance)).asinh()
  end = -((widening - travel) / (4.0 * last * distance)).asinh()
  Flight { from, to, distance, start, end }
}

pub fn Flight.milliseconds(self) -> F64 { 250.0 + 720.0 * (@end - @start).abs().sqrt() }

// `progress` is the share of the flight's time that has passed.
pub fn Flight.camera_at(self, progress: F64) -> Camera {
  if progress >= 1.0 { return @to }
  turned = (@end - @start) * progress * progress * (3.0 - 2.0 * progress)
  height = (@start + turned).cosh()
  share = span_of(@from) / (2.0 * @distance) * turned.sinh() / height
  Camera {
    center: @from.center.toward(@to.center, share),
    zoom: @from.zoom * height / @start.cosh(),
  }.within_limits()
}
