// Reads the mouse, the fingers, the wheel and the keys on the canvas.
import extra/gestures
import ../half_second
import ../rose/geometry { Point }
import ../rose/gesture { Gesture }
import ../visit

// The pixel that the mouse is over.
pub var mouse: Point? = none

var pointers = gestures.Pointers.new()
var taps = gestures.Taps.new()

// A pinch lasts until its last finger lifts.
var is_pinch = false

pub fn press(event: PointerEvent) {
  if event.button != 0 { return }
  @pointers.press(event)
  @is_pinch = @pointers.count() > 1
}

pub fn move(event: PointerEvent) {
  @mouse = if event.touch { none } else { Point(event.x, event.y) }
  motion = @pointers.move(event) else return

  // A pinch that neither spreads nor closes is slipping, as its last finger always is.
  gesture: Gesture = if @is_pinch { Gesture.zoom_by(motion.scale) else :slip } else { :drag }
  visit.steer(gesture, motion)
}

pub fn lift(event: PointerEvent) {
  if @pointers.lift(event) {
    // A tap that's ignored mustn't make the next one a double.
    if half_second.ignores_clicks { return }

    // By the second click of a pair, another shard has already slid under the pointer.
    if not @taps.is_double(event) { visit.open_by_click(Point(event.x, event.y)) }
  } else if @pointers.count() == 0 {
    visit.settle()
  }
}

pub fn cancel(event: PointerEvent) {
  @pointers.cancel(event)
  if @pointers.count() == 0 { visit.settle() }
}

pub fn leave() { @mouse = none }

pub fn turn_wheel(event: PointerEvent) {
  // The browser mustn't have even a sideways scroll, which it could take for a swipe to go back.
  event.prevent_default()

  // A scroll that's only sideways is no zoom, and does nothing.
  motion = gestures.wheel(event, always_zooms: true)
  zoom = Gesture.zoom_by(motion.scale) else return
  visit.steer(zoom, motion)
  visit.settle()
}

pub fn press_key(event: KeyEvent) {
  if event.key == "Enter" { visit.open_by_key() }
  motion = gestures.key(event, visit.frame.width, visit.frame.clear_height()) else return
  event.prevent_default()

  // An arrow isn't settled, since sliding the scene back would stop slow presses from leaving it.
  if event.key.starts_with("Arrow") {
    visit.steer(:drag, motion)
  } else {
    visit.zoom_at_once(motion.scale)
  }
}
