// The state of a visit: where the person is looking, which glass is lit, and whose story is open.
import extra/gestures { Motion }
import ./address { link_to, linked_trial }
import ./court/filter { Filter, Pick }
import ./court/trail { Trail }
import ./court/trial { Trial }
import ./rose/camera { Camera, Frame }
import ./rose/flight { Flight }
import ./rose/geometry { Circle, Point, origin }
import ./rose/glazing { Glazing }
import ./rose/reading { close_up, is_in_the_clear, reading_spot, story_zoom }
import ./rose/tracery { rim_radius }

// How far a tap may miss by, in pixels.
const tap_reach = 12.0

pub live glazing = Glazing()

pub var frame = Frame { width: 1.0, height: 1.0 }
pub var camera = Camera {}
pub live is_gliding = glide.running
pub var filter = Filter {}

// The trial whose story is open.
pub var told: Trial? = linked_trial()

var trail = Trail()

// The sad ending that the reader has come from, if the open story is its rescue.
pub live way_back = @trail.way_back

fn tell(subject: Trial?) {
  @told = subject
  if subject is some(trial) { @trail.reach(trial) }
}

task follow_in_address {
  restart on @told

  // Browsers limit how often the address may change, and a drag passes over many shards.
  await sleep(300ms)
  link_to(@told)
}

pub fn toggle(pick: Pick) { @filter.toggle(pick) }

pub fn set_filter(wanted: Filter) { @filter = wanted }

pub fn resize(measured: Frame) {
  if measured == @frame { return }
  @frame = measured
  reframe()
}

fn reframe() {
  if @told is some(trial) { @camera = close_up(room_of(trial), @frame) }
}

pub fn trial_under(pixel: Point) -> Trial? { @glazing.trial_at(@camera.point_under(pixel, @frame)) }

fn room_of(trial: Trial) -> Circle { @glazing.shard_of(trial).room }

// Moves the camera with a drag, a pinch, the wheel or a key. Any of those takes over from a glide.
pub fn steer(motion: Motion) {
  glide.stop()
  pointer = Point(motion.x, motion.y)
  grabbed = Point(motion.x - motion.dx, motion.y - motion.dy)
  @camera = @camera.dragged(grabbed, pointer, motion.scale, @frame)
  tell(subject_after(motion))
}

// Zooming in chooses the shard that's pointed at, and backing away keeps the story that's open.
fn subject_after(motion: Motion) -> Trial? {
  if @camera.zoom < story_zoom { return none }
  if motion.scale > 1.0 { return trial_under(Point(motion.x, motion.y)) }
  if motion.scale < 1.0 and @told is not none { @told } else { trial_under(reading_spot(@frame)) }
}

// When a gesture is over, this brings the scene out from under its own story.
pub fn settle() {
  room = room_of(@told else return)
  if is_in_the_clear(room, @camera, @frame) { return }

  // The pause is for the wheel, which never says that it has finished turning.
  glide(
    Camera.placing(room.center, reading_spot(@frame), @camera.zoom, @frame),
    @told,
    pause: 300ms,
  )
}

pub fn open(trial: Trial) { glide(close_up(room_of(trial), @frame), trial) }

// No filter is ever empty, since every combination has been tried.
pub fn open_at_random() {
  lit = @filter.trials()
  open(lit[Random.below(lit.size)])
}

pub fn rescue(from: Trial, to: Trial) {
  @trail.reach(from)
  @trail.hope_for(to)
  open(to)
}

// A tap that just misses the lit glass, or lands on the stone, opens what it was aimed at.
pub fn open_at(pixel: Point) {
  point = @camera.point_under(pixel, @frame)
  if point.distance_to(origin) > rim_radius { return }
  reach = tap_reach / @camera.scale(@frame)
  open(@glazing.aimed_at(point, reach, @filter))
}

pub fn nearest_trial() -> Trial { @told else @glazing.trial_near(@camera.center) }

pub fn show_all() { glide(Camera {}, none) }

// This heads for the nearest glass, since the middle of the view is often stone.
pub fn zoom_by(growth: F64) {
  trial = nearest_trial()
  (center, zoom) = (room_of(trial).center, @camera.zoom * growth)
  if zoom < story_zoom {
    glide(Camera.placing(center, @frame.middle(), zoom, @frame), none)
  } else {
    glide(Camera.placing(center, reading_spot(@frame), zoom, @frame), trial)
  }
}

// The subject's story opens on arrival, so that no story is ever under another trial's scene.
action glide(destination: Camera, subject: Trial?, pause: Duration = 0s) {
  restart if running

  if @told != subject { @told = none }
  planned_for = copy @frame
  await sleep(pause)
  if not Window.matches_media("(prefers-reduced-motion: reduce)") { await fly_to(destination) }
  @camera = destination
  tell(subject)
  if @frame != planned_for { reframe() }

  // On a narrow screen, the page may have been scrolled past the place where a story begins.
  await next_draw()
  if subject is not none { Window.scroll_to("story") }
}

fn fly_to(destination: Camera) {
  flight = Flight(@camera, destination)
  departure = await Window.next_frame()
  var progress = 0.0
  while progress < 1.0 {
    @camera = flight.camera_at(progress)
    progress = (await Window.next_frame() - departure) / flight.milliseconds()
  }
}
