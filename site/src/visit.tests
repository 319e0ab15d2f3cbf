import test_tabs { BrowserTab, css, wait }
import ./helpers {
  back, click_at, drag, glow_at, open_chain, open_window, pinch, pixel_of, point_at, scene_middle,
  serial, start_rescue, take_what_if, wait_until_still,
}
import ./rose/geometry { Circle }
import ./rose/reading { close_up }

with test_tabs

const desk = Frame { width: 928.0, height: 800.0, story_height: 330.0 }

fn room_numbered(number: Int) -> Circle { Glazing().shard_of(Trial.numbered(number)).room }

// Drags one scene to where another is, at the zoom of the last one that was glided to.
fn drag_across(tab: BrowserTab, from: Int, to: Int, framed: Int) {
  scale = close_up(room_numbered(framed), desk).scale(desk)
  (start, end) = (room_numbered(from).center, room_numbered(to).center)
  strokes = (start.distance_to(end) * scale / 200.0).ceil()
  stroke = Point((start.x - end.x) * scale / strokes, (start.y - end.y) * scale / strokes)
  for _ in 0..strokes.to_int_clamped(1, 100) {
    drag(tab, scene_middle, Point(scene_middle.x + stroke.x, scene_middle.y + stroke.y))
  }

  expect serial(tab) == "Trial {to}"
}

test "there's no way back to a sad ending once another story has been read" {
  set_time_limit(120s)
  tab = open_window("/?trial=93002")
  start_rescue(tab, "Fog")
  here = each(93_002, 93_022)  // The drag either cuts the glide short, or comes after it.
  if here == 93_022 { wait_until_still() }
  drag_across(tab, here, 93_012, here)
  drag_across(tab, 93_012, 93_022, here)
  expect not tab.is_visible(back) and tab.count(css(".changed")) == 0
}

test "the way back is still there if the glide along it is cut short" {
  set_time_limit(120s)
  tab = open_chain()
  tab.click(back)
  tab.press_in(css("canvas"), "+")
  expect serial(tab) == "Trial 93022"
  tab.click(back)
  wait_until_still()
  expect serial(tab) == "Trial 93002"
}

// Abandons the glide that has just begun, and goes to the trial by way of the whole window.
fn go_by_hand(tab: BrowserTab, number: Int) {
  tab.press_in(css("canvas"), "0")
  expect tab.count(css("article")) == 0
  wait(500ms)  // Any sooner, and the click would be ignored.
  click_at(tab, pixel_of(tab, Trial.numbered(number)))
  expect serial(tab) == "Trial {number}"
}

test "a step and an undo both count when they're finished by hand" {
  set_time_limit(180s)
  tab = open_window("/?trial=93002")
  start_rescue(tab, "Fog")
  go_by_hand(tab, 93_022)
  take_what_if(tab, "The Inquisitor")
  tab.click("Undo")
  go_by_hand(tab, 93_022)
  expect tab.texts(css(".changed del")) == ["Sunshine"] and tab.is_visible(back)
}

// Pointing at any shard but the open one brings up a caption, and stone is dark.
fn expect_own_scene_above(tab: BrowserTab, spot: Point = scene_middle) {
  point_at(tab, spot)
  expect tab.count(css("article")) == 1 and tab.count(css(".caption")) == 0
  expect [0.0, 4.0, 8.0, 12.0].any(down => glow_at(tab, Point(spot.x, spot.y + down)) != :dark)
}

test "a scene slides clear of its story after a touch that's interrupted" {
  set_time_limit(120s)
  tab = open_window("/?trial=93002")
  tab.finger_down(css("canvas"), scene_middle.x, scene_middle.y)
  tab.finger_move(css("canvas"), scene_middle.x, 450.0)
  tab.cancel_touch()
  wait_until_still()
  expect serial(tab) == "Trial 93002"

  // The drag had left another shard here.
  expect_own_scene_above(tab, Point(scene_middle.x, 130.0))
}

test "a scene slides clear of its story, even if a zoom key interrupts the slide" {
  set_time_limit(120s)
  tab = open_window()

  // These pinches go in on the foot of the window, where the story will open.
  foot = Point(scene_middle.x, 745.0)
  pinch(tab, foot, 20.0)
  tab.finger_down(css("canvas"), foot.x, foot.y)
  tab.finger_down(css("canvas"), foot.x + 20.0, foot.y, finger: 2)
  tab.finger_move(css("canvas"), foot.x + 280.0, foot.y, finger: 2)
  tab.finger_up()
  tab.finger_up(finger: 2)
  tab.press_in(css("canvas"), "-")
  wait_until_still()
  expect_own_scene_above(tab)
}

type Nudge = narrow | widen | filter | hide | canceled_touch

test "a rescue arrives and leads back, through anything that doesn't steer the window" {
  set_time_limit(240s)
  tab = open_window("/?trial=93002")
  start_rescue(tab, "Fog")
  wait(500ms)
  expect tab.count(css("article")) == 0
  var spot = scene_middle
  match Nudge.all[each(0..5)] {
    :narrow => {
      tab.resize(360, 740)
      spot = Point(180.0, 180.0)
    }
    :widen => {
      tab.resize(1552, 600)
      spot = Point(600.0, 150.0)
    }
    :filter => tab.click(css(".choice .name", text: "Hail"))
    :hide => {
      tab.hide()
      wait(1m)
      tab.show()
    }
    :canceled_touch => {
      tab.finger_down(css("canvas"), 300.0, 250.0)
      tab.cancel_touch()
    }
  }

  wait_until_still()
  expect serial(tab) == "Trial 93022" and tab.address() == "/?trial=93022"
  expect_own_scene_above(tab, spot)
  tab.click(back)
  wait_until_still()
  expect serial(tab) == "Trial 93002" and not tab.is_visible(back)
  expect_own_scene_above(tab, spot)
}

type Diversion = escape | vein | wheel | another_trial

test "a rescue that's abandoned never arrives, and leaves no way back" {
  set_time_limit(240s)
  tab = open_window("/?trial=93002")
  start_rescue(tab, "Fog")
  wait(500ms)
  diversion = Diversion.all[each(0..4)]
  match diversion {
    :escape => tab.press("escape")
    :vein => tab.click("The duet")
    :wheel => for _ in 0..6 { tab.scroll_by(css("canvas"), 0.0, 200.0) }
    :another_trial => tab.click("Hear a trial")
  }

  wait_until_still()
  if diversion is :another_trial {
    expect serial(tab) != "Trial 93022" and not tab.is_visible(back)
    expect_own_scene_above(tab)
  } else {
    expect tab.count(css("article")) == 0 and tab.address() == "/"
  }
}

test "a resize frames the open story's scene at once, even in the middle of a zoom" {
  set_time_limit(120s)
  tab = open_window("/?trial=93002")
  tab.click("Zoom in")
  wait(300ms)
  tab.resize(1552, 600)
  for pause in [250ms, 4s] {
    wait(pause)
    expect serial(tab) == "Trial 93002"

    // The scene's red border is on either side of the reading spot.
    for x in [472.5, 727.5] {
      color = tab.color_at(css("canvas"), x, 160.0)
      expect color.r > 150 and color.g < 80
    }
  }
}

test "slow presses of an arrow lead on to the next scene" {
  set_time_limit(120s)
  tab = open_window("/?trial=92455")
  for _ in 0..12 {
    tab.press_in(css("canvas"), "down")
    wait(1500ms)
  }

  expect serial(tab) != "Trial 92455"
  point_at(tab, scene_middle)
  expect tab.count(css("article")) == 1 and tab.count(css(".caption")) == 0
}
