// Letting go of a pinch never costs the reader their place.
import random
import test_tabs { BrowserTab, css, wait }
import ../court/trial { Trial }
import ../helpers {
  back, hold_pinch, is_in_chain, lift_both, on_canvas, open_chain, open_window, serial,
  start_rescue, wait_until_still,
}
import ../rose/camera { Frame }
import ../rose/geometry { Bounds, Point }
import ../rose/glazing { Glazing }
import ../rose/reading { close_up, reading_spot }

with test_tabs

// Lifts the right finger, and then the left, which has slipped to this pixel meanwhile.
fn lift_with_slip(tab: BrowserTab, x: F64, y: F64) {
  tab.finger_up(finger: 2)
  tab.finger_move(css("canvas"), x, y)
  tab.finger_up()
  wait_until_still()
}

test "the story that a pinch opens stays open when the last finger slips" {
  set_time_limit(180s)
  (x, y, opened) = each((110.0, 400.0, "Trial 73131"), (280.0, 420.0, "Trial 43773"))
  tab = open_window("/", 390, 800)
  middle = on_canvas(tab, x, y)
  for _ in 0..3 {
    hold_pinch(tab, middle, 50.0, 170.0)
    lift_both(tab)
  }

  hold_pinch(tab, middle, 50.0, 170.0)
  expect serial(tab) == opened
  lift_with_slip(tab, middle.x - 85.0 + 1.0, middle.y)
  expect serial(tab) == opened
}

test "a finger that slips after a pinch keeps the chain" {
  set_time_limit(180s)
  slip = each(1.0, 20.0)
  tab = open_chain(390, 800)
  middle = on_canvas(tab, 290.0, 340.0)
  hold_pinch(tab, middle, 160.0, 60.0)
  lift_with_slip(tab, middle.x - 30.0 + slip, middle.y)
  expect is_in_chain(tab)
}

test "a new finger after a pinch is a drag, and opens the scene that it centers" {
  set_time_limit(120s)
  tab = open_chain(390, 800)
  hold_pinch(tab, on_canvas(tab, 290.0, 340.0), 160.0, 60.0)
  lift_both(tab)
  start = on_canvas(tab, 200.0, 300.0)
  tab.finger_down(css("canvas"), start.x, start.y)
  tab.finger_move(css("canvas"), start.x + 20.0, start.y)
  tab.finger_up()
  wait_until_still()
  expect serial(tab) == "Trial 93024" and not tab.is_visible(back)
}

test "wherever the last finger of a pinch goes, the story stays just while its scene does" {
  set_time_limit(300s)
  (canvas, room) = (css("canvas"), Glazing().shard_of(Trial.numbered(93_022)).room)
  frame = Frame { width: 390.0, height: 390.0 }
  edges = Bounds { left: 0.0, top: 0.0, right: frame.width, bottom: frame.height }
  var rng = random.new(1386), stayed = 0, closed = 0
  for _ in 0..12 {
    // Chromium mishandles simulated fingers after a navigation, so each round has its own tab.
    tab = open_window("/?trial=93002", 390, 800)
    tab.set_reduced_motion(true)
    start_rescue(tab, "Fog")
    wait(250ms)

    // The pinch backs away, or else its fingers only rest on the glass.
    middle = Point(F64(90 + rng.below(200)), F64(40 + rng.below(300)))
    gap = F64(160 - 32 * rng.below(4))
    hold_pinch(tab, middle, 160.0, gap)
    var scene = middle.toward(reading_spot(frame), gap / 160.0)
    radius = room.radius * close_up(room, frame).scale(frame) * gap / 160.0

    // Either finger may be the last, and a third may come and go first.
    if rng.chance(0.3) {
      tab.finger_down(canvas, middle.x, middle.y - 40.0, finger: 3)
      tab.finger_up(finger: 3)
    }

    last = 1 + rng.below(2)
    tab.finger_up(finger: 3 - last)
    var finger = Point(middle.x + (F64(last) - 1.5) * gap, middle.y), has_left = false
    for _ in 0..2 {
      next = Point(F64(rng.below(390)), F64(rng.below(650)))
      tab.finger_move(canvas, next.x, next.y, finger: last)
      scene = Point(scene.x + next.x - finger.x, scene.y + next.y - finger.y)
      finger = next
      has_left = has_left or not edges.grown(radius).contains(scene)
      expect serial(tab) == if has_left { none } else { "Trial 93022" }
    }

    if rng.chance(0.3) { tab.cancel_touch() } else { tab.finger_up(finger: last) }
    wait(1s)
    expect if has_left { serial(tab) is none } else { is_in_chain(tab) }
    if has_left { closed += 1 } else { stayed += 1 }
    tab.close()
  }

  expect stayed >= 3 and closed >= 3
}
