// A scroll that's only sideways does nothing.
import random
import test_tabs { BrowserTab, TestColor, css, wait }
import ../helpers {
  back, drag, hold_pinch, is_in_chain, lift_both, on_canvas, open_chain, open_window, pinch,
  scene_middle, serial, start_rescue, wait_until_still,
}
import ../rose/geometry { Point }

with test_tabs

// A test's wheel only turns over the middle of the canvas, so a pinch does the aimed zooming here.
// This is how much one notch of the wheel magnifies.
const notch = 1.35

fn scroll_sideways(tab: BrowserTab, pixels: F64) { tab.scroll_by(css("canvas"), pixels, 0.0) }

test "a sideways scroll keeps the chain, after backing away from its scene" {
  set_time_limit(120s)
  (x, y) = each((500.0, 400.0), (1300.0, 200.0))
  tab = open_chain(1440, 900)
  hold_pinch(tab, on_canvas(tab, x, y), 200.0, 200.0 / (notch * notch * notch))
  lift_both(tab)
  wait_until_still()
  expect is_in_chain(tab)
  scroll_sideways(tab, 1.0)
  wait_until_still()
  expect is_in_chain(tab)
}

test "a sideways scroll keeps the story that was zoomed in on" {
  set_time_limit(120s)
  tab = open_window("/", 1440, 900)
  for _ in 0..2 { pinch(tab, on_canvas(tab, 1000.0, 300.0), notch.pow(8.0)) }
  expect serial(tab) == "Trial 11964"
  scroll_sideways(tab, 1.0)
  wait_until_still()
  expect serial(tab) == "Trial 11964"
}

test "a step arrives through a sideways scroll" {
  set_time_limit(120s)
  tab = open_window("/?trial=93002", 1440, 900)
  start_rescue(tab, "Fog")
  wait(500ms)
  expect serial(tab) is none
  scroll_sideways(tab, 1.0)
  wait_until_still()
  expect is_in_chain(tab)
}

type Deed = what_if | undo | wheel_in | wheel_out | arrow | drag | enter | escape | rest

// `stray` is how far the wheel also goes sideways.
fn perform(tab: BrowserTab, deed: Deed, stray: F64) {
  canvas = css("canvas")
  match deed {
    :what_if => if serial(tab) is not none {
      tab.click("What if…")
      tab.click(css(".factors > li:first-child .what-if:nth-of-type(2)"))
    }
    :undo => for label in ["Undo", back] {
      if tab.is_visible(label) { tab.click(label) }
    }
    :wheel_in => tab.scroll_by(canvas, stray, -100.0)
    :wheel_out => tab.scroll_by(canvas, stray, 100.0)
    :arrow => for _ in 0..3 { tab.press_in(canvas, "up") }
    :drag => drag(tab, scene_middle, Point(400.0, 400.0))
    :enter => tab.press_in(canvas, "enter")
    :escape => tab.press_in(canvas, "escape")
    :rest => wait(1s)
  }
}

// All of the words, and a row of the glass.
fn look_of(tab: BrowserTab) -> (Text, List<TestColor>) {
  tab.point_at(css("canvas"), scene_middle.x, 400.0)
  (
    tab.screen(),
    List.filled_by(8, at => tab.color_at(css("canvas"), 120.0 + 90.0 * F64(at), 300.0)),
  )
}

// Does each deed three times, in an order that's always the same, and looks after each one.
fn wander(is_shaky: Bool) -> List<(Text, List<TestColor>)> {
  tab = open_chain()
  var rng = random.new(1386), deeds = Deed.all.flat_map(deed => [deed; 3])
  rng.shuffle(edit deeds)
  var looks = List<(Text, List<TestColor>)>()
  for deed in deeds {
    stray = [1.0, -1.0, 40.0, -600.0][rng.below(4)]
    perform(tab, deed, if is_shaky { stray } else { 0.0 })
    if is_shaky { scroll_sideways(tab, stray) }
    wait(if rng.chance(0.5) { 250ms } else { 2s })
    looks.push(look_of(tab))
  }

  tab.close()
  looks
}

test "a visit goes just the same with sideways scrolls all through it" {
  set_time_limit(400s)
  (steady, shaky) = (wander(is_shaky: false), wander(is_shaky: true))
  for at, look in steady { expect shaky[at] == look }
}
