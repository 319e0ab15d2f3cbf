// Where the reader is looking and whose story is open. They're one value, so they can't drift
// apart.
import ../court/comparison { Comparison, compare }
import ../court/chain { Move, Chain }
import ../court/trial { Trial }
import ./camera { Camera, Frame }
import ./geometry { Circle, Point }
import ./gesture { Gesture }
import ./glazing { Glazing }
import ./reading { close_up, is_in_sight, is_in_the_clear, reading_spot, story_zoom }

// A trial, with the place where its own scene is drawn.
pub type Subject { pub readonly trial: Trial, pub readonly room: Circle }

pub fn Subject.new(trial: Trial, glazing: Glazing) -> Subject {
  claim result.trial == trial and identical(result.room, glazing.shard_of(trial).room)

  Subject { trial, room: glazing.shard_of(trial).room }
}

// Where a glide is going. It isn't a camera, since the frame may change on the way.
pub type Goal =
  | whole_window
  | glass(Point, zoom: F64)
  | close_up(Subject)
  | scene(Subject, zoom: F64)

fn Goal.subject(self) -> Subject? {
  match self {
    :close_up(subject) | :scene(subject, _) => subject
    :whole_window | :glass(_, _) => none
  }
}

pub fn Goal.camera(self, frame: Frame) -> Camera {
  match self {
    :whole_window => Camera {}
    :glass(point, zoom) => Camera.placing(point, frame.middle(), zoom, frame)
    :close_up(subject) => close_up(subject.room, frame)
    :scene(subject, zoom) => Camera.placing(subject.room.center, reading_spot(frame), zoom, frame)
  }
}

// A gesture that ends with the scene in the clear is `settled`, and needs no glide.
pub type Phase = gliding(Goal) | arrived(Goal) | steered | settled

pub type Outlook {
  pub readonly frame: Frame,
  pub readonly camera: Camera,
  pub readonly phase: Phase,
  subject: Subject?,
  chain: Chain,
}
  // No story stays open once a move has taken its scene off the canvas, or during a glide to
  // somewhere else. That a goal's own camera shows its scene is only tested.
  claim if @subject is some(subject) {
    match @phase {
      :arrived(goal) => identical(goal.subject(), @subject)
      :gliding(goal) =>
        goal.subject()?.trial == subject.trial and is_in_sight(subject.room, @camera, @frame)
      :steered => is_in_sight(subject.room, @camera, @frame)
      :settled => is_in_the_clear(subject.room, @camera, @frame)
    }
  }
  // A glide ends with its goal framed for the canvas as it is now.
  claim if @phase is :arrived(goal) { identical(@camera, goal.camera(@frame)) }
  // No story opens without the chain knowing, so the chain's way back is the open story's.
  claim if @subject is some(subject) { @chain.latest == subject.trial }

pub fn Outlook.new(goal: Goal, frame: Frame) -> Outlook {
  claim result.open_trial() == goal.subject()?.trial and result.way_back() is none

  var outlook = Outlook {
    frame,
    camera: Camera {},
    phase: :gliding(goal),
    subject: none,
    chain: Chain(),
  }

  outlook.arrive()
  outlook
}

pub fn Outlook.open_trial(self) -> Trial? { @subject?.trial }

// The story before the open one in the chain of steps.
pub fn Outlook.way_back(self) -> Trial? {
  claim result == if @open_trial() is none { none } else { @chain.earlier.last() }
  claim result is none or result != @open_trial()

  if @subject is none { none } else { @chain.way_back() }
}

// The open story is compared with the one that going back leads to, and never with any other.
pub fn Outlook.comparison(self) -> Comparison? {
  claim (result is none) == (@way_back() is none)
  claim if @way_back() is some(earlier) and @open_trial() is some(trial) {
    result == compare(earlier, trial)
  }

  compare(try @way_back(), try @open_trial())
}

// The chain hears of each story that opens, and closing one leaves it alone.
spec fn Outlook.follows_on_from(self, before: Chain) -> Bool {
  if @open_trial() is some(trial) {
    @chain.follows(before, trial)
  } else {
    identical(@chain, before)
  }
}

fn if_in_sight(subject: Subject?, camera: Camera, frame: Frame) -> Subject? {
  if is_in_sight((try subject).room, camera, frame) { subject } else { none }
}

// An open story's scene is framed afresh. A glide to any other carries on.
pub fn Outlook.resize(edit self, frame: Frame) {
  claim identical(@frame, frame)
    and @open_trial() == old @open_trial()
    and identical(@chain, old @chain)
  claim @open_trial() is not none or identical(@phase, old @phase)

  @frame = frame
  if @subject is some(subject) { @phase = :arrived(:close_up(subject)) }
  if @phase is :arrived(goal) { @camera = goal.camera(frame) }
}

pub fn Outlook.set_off(edit self, goal: Goal) {
  claim identical(@phase, :gliding(goal)) and identical(@chain, old @chain)

  is_staying = @open_trial() == goal.subject()?.trial
  @subject = if is_staying { if_in_sight(@subject, @camera, @frame) } else { none }
  @phase = :gliding(goal)
}

pub fn Outlook.intend(edit self, move: Move) {
  claim @chain.intended == move
  claim @chain.latest == (old @chain).latest and @chain.earlier == (old @chain).earlier
  claim identical(self, Outlook { ..old self, chain: @chain })

  @chain.intend(move)
}

// This is one frame of a glide. It does nothing once something else has taken over.
pub fn Outlook.fly_through(edit self, camera: Camera) {
  claim identical(@phase, old @phase) and identical(@chain, old @chain)
  claim if @phase is :gliding(_) { identical(@camera, camera) } else { identical(self, old self) }

  if @phase is not :gliding(_) { return }
  @camera = camera
  @subject = if_in_sight(@subject, camera, @frame)
}

// The goal's story opens on arrival, so that no story is ever under another trial's scene.
pub fn Outlook.arrive(edit self) {
  claim if old @phase is :gliding(goal) {
    identical(@phase, :arrived(goal)) and @open_trial() == goal.subject()?.trial
  } else {
    identical(self, old self)
  }

  claim @follows_on_from(old @chain)

  :gliding(goal) = copy @phase else return
  @phase = :arrived(goal)
  @camera = goal.camera(@frame)
  @subject = goal.subject()
  if @subject is some(subject) { @chain.reach(subject.trial) }
}

pub fn Outlook.trial_under(self, pixel: Point, glazing: Glazing) -> Trial? {
  glazing.trial_at(@camera.point_under(pixel, @frame))
}

// The shard at a pixel, if it's near enough for its story and its scene is in sight.
fn subject_under(pixel: Point, camera: Camera, frame: Frame, glazing: Glazing) -> Subject? {
  if camera.zoom < story_zoom { return none }
  trial = try glazing.trial_at(camera.point_under(pixel, frame))
  if_in_sight(Subject(trial, glazing), camera, frame)
}

// Moves the glass at one pixel to another, and magnifies it there.
pub fn Outlook.steer(edit self, gesture: Gesture, from: Point, to: Point, glazing: Glazing) {
  spec pixel = if gesture is :zoom_in(_) { to } else { reading_spot(old @frame) }
  claim @phase is :steered and @follows_on_from(old @chain)
  claim @open_trial() is none
    or (gesture is :zoom_out(_) | :slip and @open_trial() == old @open_trial())
    or @open_trial() == @trial_under(pixel, glazing)

  // From near enough, the shard that's aimed at is never left in sight with no story open.
  claim if gesture is not :slip and @trial_under(pixel, glazing) is some(trial) {
    @open_trial() is not none
      or @camera.zoom < story_zoom
      or not is_in_sight(glazing.shard_of(trial).room, @camera, @frame)
  }

  // A slip moves the glass, leaves the chain alone, and keeps a story just while it's in sight.
  claim if gesture is :slip {
    identical(@camera, (old @camera).dragged(from, to, 1.0, @frame))
  }

  claim if gesture is :slip { identical(@chain, old @chain) }
  claim if gesture is :slip {
    if old @subject is some(subject) and is_in_sight(subject.room, @camera, @frame) {
      @open_trial() == subject.trial
    } else {
      @open_trial() is none
    }
  }

  camera = @camera.dragged(from, to, gesture.growth(), @frame)
  @subject = match gesture {
    :drag => subject_under(reading_spot(@frame), camera, @frame, glazing)
    :zoom_in(_) => subject_under(to, camera, @frame, glazing)
    :zoom_out(_) if camera.zoom < story_zoom => none
    :zoom_out(_) => if_in_sight(@subject, camera, @frame)
      else subject_under(reading_spot(@frame), camera, @frame, glazing)
    :slip => if_in_sight(@subject, camera, @frame)
  }

  @camera = camera
  @phase = :steered
  if @subject is some(subject) { @chain.reach(subject.trial) }
}

pub fn Outlook.nearest_subject(self, glazing: Glazing) -> Subject {
  @subject else Subject(glazing.trial_near(@camera.center), glazing)
}

// With no pointer to aim by, a zoom heads for the nearest glass, since the middle of the view is
// often stone.
pub fn Outlook.goal_of_zoom(self, growth: F64, glazing: Glazing) -> Goal {
  (subject, zoom) = (@nearest_subject(glazing), @camera.zoom * growth)
  if zoom < story_zoom { :glass(subject.room.center, zoom) } else { :scene(subject, zoom) }
}

// This goes there at once, without a glide.
pub fn Outlook.zoom(edit self, growth: F64, glazing: Glazing) {
  // Going near enough always finds a story, and it's the open one if there is one.
  claim if (old @camera).zoom * growth >= story_zoom {
    @open_trial() is not none and (old @open_trial() is none or @open_trial() == old @open_trial())
  }

  claim @follows_on_from(old @chain)

  @set_off(@goal_of_zoom(growth, glazing))
  @arrive()
}

// Ends a gesture. If the scene is left under its own story, a glide sets off to bring it out.
pub fn Outlook.settle(edit self) {
  claim @phase is not :steered
    and @open_trial() == old @open_trial()
    and identical(@chain, old @chain)
  claim old @phase is :steered or identical(self, old self)

  if @phase is not :steered { return }
  @phase = if @subject is some(subject) and not is_in_the_clear(subject.room, @camera, @frame) {
    :gliding(:scene(subject, @camera.zoom))
  } else {
    :settled
  }
}
