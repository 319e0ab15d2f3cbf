import test_tabs { BrowserTab, css, wait }
import ./helpers {
  back, click_at, drag, expect_own_scene_above, open_chain, open_window, pixel_of, scene_middle,
  serial, start_rescue, take_what_if, wait_until_still,
}
import ./rose/geometry { Circle }
import ./rose/reading { close_up }

with test_tabs

const desk = Frame { width: 928.0, height: 800.0, story_height: 330.0 }

fn room_numbered(number: Int) -> Circle { Glazing().shard_of(Trial.numbered(number)).room }

// Drags one scene to where another is, at the zoom of the last one that was glided to.
fn drag_across(tab: BrowserTab, from: Int, to: Int, framed: Int) {
  scale = close_up(room_numbered(framed), desk).scale(desk)
  (start, end) = (room_numbered(from).center, room_numbered(to).center)
  strokes = (start.distance_to(end) * scale / 200.0).ceil()
  stroke = Point((start.x - end.x) * scale / strokes, (start.y - end.y) * scale / strokes)
  for _ in 0..strokes.to_int_clamped(1, 100) {
    drag(tab, scene_middle, Point(scene_middle.x + stroke.x, scene_middle.y + stroke.y))
  }

  expect serial(tab) == "Trial {to}"
}

test "there's no way back to a sad ending once another story has been read" {
  set_time_limit(120s)
  tab = open_window("/?trial=93002")
  start_rescue(tab, "Fog")
  here = each(93_002, 93_022)  // The drag either cuts the glide short, or comes after it.
  if here == 93_022 { wait_until_still() }
  drag_across(tab, here, 93_012, here)
  drag_across(tab, 93_012, 93_022, here)
  expect not tab.is_visible(back) and tab.count(css(".changed")) == 0
}

test "the way back is still there if the glide along it is cut short" {
  set_time_limit(120s)
  tab = open_chain()
  tab.click(back)
  tab.press_in(css("canvas"), "+")
  expect serial(tab) == "Trial 93022"
  tab.click(back)
  wait_until_still()
  expect serial(tab) == "Trial 93002"
}

// Abandons the glide that has just begun, and goes to the trial by way of the whole window.
fn go_by_hand(tab: BrowserTab, number: Int) {
  tab.press_in(css("canvas"), "0")
  expect tab.count(css("article")) == 0
  wait(500ms)  // Any sooner, and the click would be ignored.
  click_at(tab, pixel_of(tab, Trial.numbered(number)))
  expect serial(tab) == "Trial {number}"
}

test "a step and an undo both count when they're finished by hand" {
  set_time_limit(180s)
  tab = open_window("/?trial=93002")
  start_rescue(tab, "Fog")
  go_by_hand(tab, 93_022)
  take_what_if(tab, "The Inquisitor")
  tab.click("Undo")
  go_by_hand(tab, 93_022)
  expect tab.texts(css(".changed del")) == ["Sunshine"] and tab.is_visible(back)
}

type Nudge = narrow | widen | filter | hide | canceled_touch

test "a rescue arrives and leads back, through anything that doesn't steer the window" {
  set_time_limit(240s)
  tab = open_window("/?trial=93002")
  start_rescue(tab, "Fog")
  wait(500ms)
  expect tab.count(css("article")) == 0
  var spot = scene_middle
  match Nudge.all[each(0..5)] {
    :narrow => {
      tab.resize(360, 740)
      spot = Point(180.0, 180.0)
    }
    :widen => {
      tab.resize(1552, 600)
      spot = Point(600.0, 150.0)
    }
    :filter => tab.click(css(".choice .name", text: "Hail"))
    :hide => {
      tab.hide()
      wait(1m)
      tab.show()
    }
    :canceled_touch => {
      tab.finger_down(css("canvas"), 300.0, 250.0)
      tab.cancel_touch()
    }
  }

  wait_until_still()
  expect serial(tab) == "Trial 93022" and tab.address() == "/?trial=93022"
  expect_own_scene_above(tab, spot)
  tab.click(back)
  wait_until_still()
  expect serial(tab) == "Trial 93002" and not tab.is_visible(back)
  expect_own_scene_above(tab, spot)
}

type Diversion = escape | vein | wheel | another_trial

test "a rescue that's abandoned never arrives, and leaves no way back" {
  set_time_limit(240s)
  tab = open_window("/?trial=93002")
  start_rescue(tab, "Fog")
  wait(500ms)
  diversion = Diversion.all[each(0..4)]
  match diversion {
    :escape => tab.press("escape")
    :vein => tab.click("The duet")
    :wheel => for _ in 0..6 { tab.scroll_by(css("canvas"), 0.0, 200.0) }
    :another_trial => tab.click("Hear a trial")
  }

  wait_until_still()
  if diversion is :another_trial {
    expect serial(tab) != "Trial 93022" and not tab.is_visible(back)
    expect_own_scene_above(tab)
  } else {
    expect tab.count(css("article")) == 0 and tab.address() == "/"
  }
}

test "a trial heard at random is a lit one, even if the button is pressed twice" {
  set_time_limit(120s)
  tab = open_window()
  tab.click("The duet")
  tab.click("Hear a trial")
  wait(500ms)
  tab.click("Hear a trial")
  wait_until_still()
  expect tab.texts(css("article h3"))[3..] == ["The minstrel", "She sings"]
}

test "with reduced motion, there's no glide to wait for" {
  set_time_limit(120s)
  tab = open_window()
  tab.set_reduced_motion(true)
  tab.click("Hear a trial")
  wait(50ms)
  expect tab.count(css("article")) == 1
}
