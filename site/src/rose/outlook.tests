import ../court/cast { Weather }
import ../court/trial { trial_count }
import ./flight { Flight }
import ./geometry { Bounds }

table Screen | frame: Frame {
  desk       | Frame { width: 928.0, height: 800.0, story_height: 330.0 }
  wide       | Frame { width: 3000.0, height: 500.0, story_height: 250.0 }
  tall       | Frame { width: 608.0, height: 2400.0, story_height: 330.0 }
  phone      | Frame { width: 360.0, height: 360.0 }
}

// The claims say that a glide ends at its goal's camera. This is what that camera shows.
test "every trial's scene can be framed just above its story, on any screen" {
  set_time_limit(120s)
  rose = Glazing()
  for number in 0..trial_count {
    subject = Subject(Trial.numbered(number), rose)
    for screen in Screen.all {
      frame = screen.frame
      above = Point(frame.width / 2.0, (frame.height - frame.story_height) / 2.0)
      for goal in [Goal.close_up(subject), :scene(subject, story_zoom), :scene(subject, 5000.0)] {
        lens = goal.camera(frame)
        expect lens.zoom >= 100.0
        expect lens.pixel_of(subject.room.center, frame).distance_to(above) < 1e-6
      }
    }
  }
}

test "backing away keeps a story only while its scene is on the canvas" {
  (rose, trial) = (Glazing(), Trial.numbered(92_455))
  var outlook = Outlook(:close_up(Subject(trial, rose)), Screen.desk.frame)
  scene_middle = Point(464.0, 235.0)
  (from, to) = (Point(900.0, scene_middle.y), Point(500.0, scene_middle.y))
  outlook.steer(:zoom_out(0.95), from, to, rose)
  expect outlook.open_trial() == trial
  outlook.steer(:zoom_out(0.95), from, to, rose)
  expect outlook.open_trial() is some(other) and other != trial
  expect outlook.open_trial() == outlook.trial_under(scene_middle, rose)
}

table Growth | amount: F64 {
  halved     | 0.5
  shrunk     | 0.95
  unchanged  | 1.0
  doubled    | 2.0
}

type Step =
  | resize(Screen)
  | steer(u8, u8, i8, i8, Growth)
  | slip(i8, i8)
  | zoom(Growth)
  | let_go
  | fly(u8)
  | land
  | choose_weather(Weather)
  | go_back
  | open_other
  | show_all

const banished = Trial.numbered(93_002)

fn Outlook.take_step(edit self, step: Step, rose: Glazing) {
  match step {
    :resize(screen) => @resize(screen.frame)
    :steer(x, y, dx, dy, growth) => {
      to = Point(@frame.width * F64(x) / 255.0, @frame.height * F64(y) / 255.0)
      from = Point(to.x - 6.0 * F64(dx), to.y - 6.0 * F64(dy))
      @steer(Gesture.zoom_by(growth.amount) else :drag, from, to, rose)
    }
    :slip(dx, dy) => @steer(:slip, Point(0.0, 0.0), Point(6.0 * F64(dx), 6.0 * F64(dy)), rose)
    :zoom(growth) => @zoom(growth.amount, rose)
    :let_go => @settle()
    :fly(progress) => if @phase is :gliding(goal) {
      @fly_through(Flight(@camera, goal.camera(@frame)).camera_at(F64(progress) / 255.0))
    }
    :land => @arrive()
    :choose_weather(weather) => if @open_trial() is some(trial) and trial.weather != weather {
      @intend(:step(Trial { ..trial, weather }))
      @set_off(:close_up(Subject(Trial { ..trial, weather }, rose)))
    }
    :go_back => if @way_back() is some(earlier) {
      @intend(:undo)
      @set_off(:close_up(Subject(earlier, rose)))
    }
    :open_other => @set_off(:close_up(Subject(Trial.numbered(93_012), rose)))
    :show_all => @set_off(:whole_window)
  }
}

const window = Glazing()

test "whatever interrupts a chain, each story has its own scene and a true way back" (
  steps: List<Step>,
) {
  var outlook = Outlook(:close_up(Subject(banished, window)), Screen.desk.frame)

  // The model keeps the whole chain, and the chain as it will be if the last choice is reached.
  var chain: List<Trial> = [banished], promised = List<Trial>()
  for step in [Step.choose_weather(:fog)] + steps + [Step.let_go, :land] {
    if outlook.open_trial() is some(open) {
      match step {
        :choose_weather(weather) if weather != open.weather =>
          promised = chain + [Trial { ..open, weather }]
        :go_back if chain.size > 1 => promised = chain[..chain.size - 1]
        else => {}
      }
    }

    outlook.take_step(step, window)
    trial = outlook.open_trial() else continue
    if chain.last() != trial {
      chain = if promised.last() == trial { promised } else { [trial] }
      promised = []
    }

    expect outlook.chain.earlier + [trial] == chain
    expect outlook.way_back() == chain[..chain.size - 1].last()

    (room, frame) = (window.shard_of(trial).room, outlook.frame)
    canvas = Bounds { left: 0.0, top: 0.0, right: frame.width, bottom: frame.height }
    middle = outlook.camera.pixel_of(room.center, frame)
    expect canvas.grown(room.radius * outlook.camera.scale(frame)).contains(middle)
    if outlook.phase is :arrived(_) | :settled {
      expect Bounds { ..canvas, bottom: frame.height - frame.story_height }.contains(middle)
    }
  }
}
