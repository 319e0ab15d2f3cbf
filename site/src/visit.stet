// The state of a visit: where the person is looking, and which glass is lit.
import extra/gestures { Motion }
import ./court/filter { Filter, Pick }
import ./rose/camera { Camera, Frame }
import ./rose/flight { Flight }
import ./rose/geometry { Point }
import ./rose/glazing { Glazing }

pub live glazing = Glazing()

pub var frame = Frame { width: 1.0, height: 1.0 }
pub var camera = Camera {}
pub var filter = Filter {}

pub fn toggle(pick: Pick) { @filter.toggle(pick) }

pub fn set_filter(wanted: Filter) { @filter = wanted }

pub fn resize(measured: Frame) { @frame = measured }

// Moves the camera with a drag, a pinch, the wheel or a key. Any of those takes over from a glide.
pub fn steer(motion: Motion) {
  glide.stop()
  pointer = Point(motion.x, motion.y)
  grabbed = Point(motion.x - motion.dx, motion.y - motion.dy)
  @camera = @camera.dragged(grabbed, pointer, motion.scale, @frame)
}

// This heads for the nearest glass, since the middle of the view is often stone.
pub fn zoom_by(growth: F64) {
  shard = @glazing.shard_of(@glazing.trial_near(@camera.center))
  glide(Camera.placing(shard.room.center, @frame.middle(), @camera.zoom * growth, @frame))
}

action glide(destination: Camera) {
  restart if running

  if not Window.matches_media("(prefers-reduced-motion: reduce)") {
    flight = Flight(@camera, destination)
    departure = await Window.next_frame()
    var progress = 0.0
    while progress < 1.0 {
      @camera = flight.camera_at(progress)
      progress = (await Window.next_frame() - departure) / flight.milliseconds()
    }
  }

  @camera = destination
}
