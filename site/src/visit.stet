// The state of a visit: where the person is looking, which glass is lit, and whose story is open.
import page
import extra/gestures { Motion }
import ./address { link_to, linked_trial }
import ./court/filter { Filter, Pick }
import ./court/trial { Trial }
import ./half_second { Control }
import ./rose/camera { Camera, Frame }
import ./rose/flight { Flight }
import ./rose/geometry { Point, origin }
import ./rose/gesture { Gesture }
import ./rose/glazing { Glazing }
import ./rose/outlook { Goal, Outlook, Subject }
import ./rose/tracery { rim_radius }

// How far a tap may miss by, in pixels.
const tap_reach = 12.0

pub live glazing = Glazing()

pub var filter = Filter {}

var outlook = Outlook(
  if linked_trial() is some(trial) { :close_up(Subject(trial, @glazing)) } else { :whole_window },
  Frame { width: 1.0, height: 1.0 },
)

pub live frame = @outlook.frame
pub live camera = @outlook.camera
pub live is_gliding = @outlook.phase is :gliding(_)
pub live open_trial = @outlook.open_trial()
pub live way_back = @outlook.way_back()
pub live comparison = @outlook.comparison()

task follow_in_address {
  restart on @open_trial

  // Browsers limit how often the address may change, and a drag passes over many shards.
  await sleep(300ms)
  link_to(@open_trial)
}

// On a narrow screen, the page may have been scrolled past the place where a story begins. Going
// back there leaves the canvas where it is, so it's safe in the middle of a gesture.
task scroll_back_to_story {
  run while @open_trial is not none
  restart on @open_trial

  await next_draw()
  canvas = page.rect("canvas") else panic("the canvas is always drawn")
  story = page.rect("#story") else panic("the story's place is always drawn")
  if story.y < canvas.y + canvas.height { Window.scroll_to("story") }
}

pub fn toggle(pick: Pick) { @filter.toggle(pick) }

pub fn set_filter(wanted: Filter) { @filter = wanted }

pub fn resize(measured: Frame) {
  if measured != @frame { @outlook.resize(measured) }
}

// Takes over from any glide. The gesture decides which story is open afterward.
pub fn steer(gesture: Gesture, motion: Motion) {
  glide.stop()
  grabbed = Point(motion.x - motion.dx, motion.y - motion.dy)
  @outlook.steer(gesture, grabbed, Point(motion.x, motion.y), @glazing)
}

// When a gesture is over, this brings the scene out from under its own story.
pub fn settle() {
  if @is_gliding { return }
  @outlook.settle()

  // The pause is for the wheel, which never says that it has finished turning.
  if @outlook.phase is :gliding(goal) { glide(goal, pause: 300ms) }
}

// Every glide that the reader asks for sets off here. One to anywhere else closes the open story.
fn go_to(goal: Goal, control: Control) {
  was_open = @open_trial is not none
  glide(goal)
  if was_open and @open_trial is none { half_second.report(:story_closed(control)) }
}

fn open(trial: Trial, control: Control) { go_to(:close_up(Subject(trial, @glazing)), control) }

// No filter is ever empty, since every combination has been tried.
pub fn open_at_random() {
  lit = @filter.trials()
  open(lit[Random.below(lit.size)], :button)
}

pub fn step_to(trial: Trial) {
  @outlook.intend(:step(trial))
  open(trial, :button)
}

pub fn undo() {
  earlier = @way_back else return
  @outlook.intend(:undo)
  open(earlier, :button)
}

// A tap may just miss the lit glass, or land on the stone.
fn aimed_at(pixel: Point) -> Trial? {
  point = @camera.point_under(pixel, @frame)
  if point.distance_to(origin) > rim_radius { return none }
  @glazing.aimed_at(point, tap_reach / @camera.scale(@frame), @filter)
}

pub fn open_by_click(pixel: Point) {
  if aimed_at(pixel) is some(trial) { open(trial, :glass) }
}

// A caption names the trial that a click would open. Stone and ornaments have none.
pub fn captioned_at(pixel: Point) -> Trial? {
  if @outlook.trial_under(pixel, @glazing) is none { none } else { aimed_at(pixel) }
}

// With no pointer to aim by, this opens the nearest shard.
pub fn open_by_key() { go_to(:close_up(@outlook.nearest_subject(@glazing)), :key) }

pub fn show_all(control: Control) { go_to(:whole_window, control) }

pub fn zoom_by(growth: F64) { go_to(@outlook.goal_of_zoom(growth, @glazing), :button) }

// A key that's held repeats too quickly for a glide to get going.
pub fn zoom_at_once(growth: F64) {
  glide.stop()
  @outlook.zoom(growth, @glazing)
}

action glide(goal: Goal, pause: Duration = 0s) {
  restart if running

  @outlook.set_off(goal)
  await sleep(pause)
  if not Window.matches_media("(prefers-reduced-motion: reduce)") {
    await fly_to(goal.camera(@frame))
  }

  @outlook.arrive()

  // On a narrow screen, this also scrolls the title away, to leave more room for the story.
  await next_draw()
  if @open_trial is not none { Window.scroll_to("story") }
}

fn fly_to(destination: Camera) {
  flight = Flight(@camera, destination)
  departure = await Window.next_frame()
  var progress = 0.0
  while progress < 1.0 {
    @outlook.fly_through(flight.camera_at(progress))
    progress = (await Window.next_frame() - departure) / flight.milliseconds()
  }
}
