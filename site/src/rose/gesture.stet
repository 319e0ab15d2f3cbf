// The ways of steering the glass by hand. They differ in which story is open afterward.
pub type Gesture =
  // The mouse, one finger or an arrow key opens the scene that it centers.
  | drag
  // The wheel or a pinch opens the shard that it's aimed at.
  | zoom_in(growth: F64)
  // Backing away keeps the open story while its scene is in sight, and is otherwise like a drag.
  | zoom_out(growth: F64)
  // Fingers slip as they let go of a pinch, so that opens no story, however far they go.
  | slip

pub fn Gesture.growth(self) -> F64 {
  match self {
    :zoom_in(growth) | :zoom_out(growth) => growth
    :drag | :slip => 1.0
  }
}

// Returns none for a motion that magnifies nothing.
pub fn Gesture.zoom_by(growth: F64) -> Gesture? {
  claim if growth > 1.0 { identical(result, some(Gesture.zoom_in(growth))) }
  claim if growth < 1.0 { identical(result, some(Gesture.zoom_out(growth))) }
  claim if growth == 1.0 { result is none }

  if growth > 1.0 { return :zoom_in(growth) }
  if growth < 1.0 { :zoom_out(growth) } else { none }
}
