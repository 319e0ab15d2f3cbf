// Moving the glass by a drag or an arrow, and how a scene then settles clear of its story.
import test_tabs { BrowserTab, css, wait }
import ../helpers {
  Glow, drag, expect_own_scene_above, glow_at, open_window, pinch, pixel_over, point_at,
  scene_middle, serial, wait_until_still,
}
import ../rose/geometry { Point }

with test_tabs

test "a drag carries the glass with it" {
  tab = open_window()
  (home, _) = pixel_over(tab, true)
  pinch(tab, home, 12.0)
  drag(tab, home, Point(700.0, 500.0))
  wait_until_still()
  expect glow_at(tab, Point(700.0, 500.0)) == :gold
}

test "dragging another scene above the story changes the story to match" {
  tab = open_window("/?trial=93002")
  tab.point_at(css("canvas"), 880.0, 270.0)
  neighbor = tab.texts(css(".caption span"))
  expect neighbor.size == 5 and neighbor != tab.texts(css("article h3"))
  tab.pointer_down()
  point_at(tab, scene_middle)
  tab.pointer_up()
  expect tab.texts(css("article h3")) == neighbor
}

test "slow presses of an arrow lead on to the next scene" {
  set_time_limit(120s)
  tab = open_window("/?trial=92455")
  for _ in 0..12 {
    tab.press_in(css("canvas"), "down")
    wait(1500ms)
  }

  expect serial(tab) != "Trial 92455"
  point_at(tab, scene_middle)
  expect tab.count(css("article")) == 1 and tab.count(css(".caption")) == 0
}

// The jurors' coats, from Odo to Ysabeau, in a scene that's framed above its story.
fn coats(tab: BrowserTab) -> List<Glow> {
  List.filled_by(9, seat => glow_at(tab, Point(scene_middle.x + 23.5 * F64(seat - 4), 247.0)))
}

test "the scene shows how each juror voted, and slides back out from under its story" {
  tab = open_window("/?trial=92417")
  all_but_odo: List<Glow> = [:blue, :gold, :gold, :gold, :gold, :gold, :gold, :gold, :gold]
  expect coats(tab) == all_but_odo
  drag(tab, scene_middle, Point(scene_middle.x, 400.0))
  wait(250ms)
  expect coats(tab) != all_but_odo
  wait_until_still()
  expect coats(tab) == all_but_odo
}

test "a scene slides clear of its story after a touch that's interrupted" {
  set_time_limit(120s)
  tab = open_window("/?trial=93002")
  tab.finger_down(css("canvas"), scene_middle.x, scene_middle.y)
  tab.finger_move(css("canvas"), scene_middle.x, 450.0)
  tab.cancel_touch()
  wait_until_still()
  expect serial(tab) == "Trial 93002"

  // The drag had left another shard here.
  expect_own_scene_above(tab, Point(scene_middle.x, 130.0))
}

test "a scene slides clear of its story, even if a zoom key interrupts the slide" {
  set_time_limit(120s)
  tab = open_window()

  // These pinches go in on the foot of the window, where the story will open.
  foot = Point(scene_middle.x, 745.0)
  pinch(tab, foot, 20.0)
  tab.finger_down(css("canvas"), foot.x, foot.y)
  tab.finger_down(css("canvas"), foot.x + 20.0, foot.y, finger: 2)
  tab.finger_move(css("canvas"), foot.x + 280.0, foot.y, finger: 2)
  tab.finger_up()
  tab.finger_up(finger: 2)
  tab.press_in(css("canvas"), "-")
  wait_until_still()
  expect_own_scene_above(tab)
}
