import test_tabs { BrowserTab, css, wait }
import ./helpers { ask, back, open_window, pinch, serial, wait_until_still }
import ./rose/geometry { Point }

with test_tabs

test "on a phone, the story begins just beneath the scene, and nothing spills sideways" {
  set_time_limit(120s)
  tab = open_window()
  tab.resize(360, 740)
  tab.click("A miracle")
  tab.click("Hear a trial")
  wait_until_still()
  expect begins_beneath_scene(tab)
  expect not tab.overflows_horizontally(css("html"))
}

fn begins_beneath_scene(tab: BrowserTab) -> Bool {
  (canvas, story) = (tab.bounding_box(css("canvas")), tab.bounding_box(css("#story")))
  story.y.is_near(canvas.y + canvas.height, 1.0)
}

test "on a phone that's scrolled down to the filters, dragging to a scene brings its story up" {
  set_time_limit(120s)
  tab = open_window("/?trial=93002")
  tab.resize(360, 740)
  tab.hover("A miracle")
  tab.finger_down(css("canvas"), 350.0, 180.0)
  tab.finger_move(css("canvas"), 10.0, 180.0)
  tab.finger_up()
  wait_until_still()
  expect serial(tab) == "Trial 93101"
  expect begins_beneath_scene(tab)
}

type Approach = tap | pinch | plus | arrows

test "on a narrow screen, a story begins beneath its scene however it was reached" {
  set_time_limit(240s)
  tab = open_window()
  tab.resize(360, 740)
  for approach in Approach.all {
    // The arrows go on from the last story, and the others start from the whole window.
    if approach is not :arrows { tab.press_in(css("canvas"), "0") }
    before = serial(tab)
    tab.hover("A miracle")
    match approach {
      :tap => tab.tap(css("canvas"))
      :pinch => for _ in 0..2 { pinch(tab, Point(180.0, 145.0), 12.0) }
      :plus => for _ in 0..8 { tab.press("+") }
      :arrows => for _ in 0..5 { tab.press("up") }
    }

    wait_until_still()
    expect tab.count(css("article")) == 1 and serial(tab) != before
    expect begins_beneath_scene(tab)
  }
}

test "a story that opens during a drag doesn't move the canvas from under the finger" {
  set_time_limit(120s)
  tab = open_window("/?trial=93002")
  tab.resize(360, 740)
  canvas = tab.bounding_box(css("canvas"))
  tab.finger_down(css("canvas"), 350.0, 180.0)
  tab.finger_move(css("canvas"), 10.0, 180.0)
  wait(1s)
  expect serial(tab) == "Trial 93101"
  expect canvas.y > 0.0 and tab.bounding_box(css("canvas")) == canvas
}

test "in a narrow window, going back up the filters doesn't take the focus under the canvas" {
  set_time_limit(120s)
  tab = open_window()
  tab.resize(800, 700)
  tab.focus("A wet nap")
  for _ in 0..9 { tab.press("shift+tab") }
  expect tab.texts(css(":focus .name")) == ["Rain"]
  expect not tab.bounding_box(css(":focus")).overlaps(tab.bounding_box(css("canvas")))
}

test "every control of the story and the filters is in sight while it has the focus" {
  set_time_limit(240s)
  tab = open_window("/?trial=93002")
  tab.click(ask)
  for (width, height) in [(800, 700), (360, 740), (640, 400), (1280, 500)] {
    tab.resize(width, height)
    for (first, key, last) in [
      ("A miracle", "shift+tab", "Read the story again"),
      ("Read the story again", "tab", "A miracle"),
    ] {
      tab.focus(first)
      while not tab.is_focused(last) {
        tab.press(key)
        (control, canvas) = (tab.bounding_box(css(":focus")), tab.bounding_box(css("canvas")))
        ceiling = if width < 960 { canvas.y + canvas.height } else { 0.0 }
        expect ceiling < control.y + control.height / 2.0 < F64(height)
      }
    }
  }
}

// Looks up from the story for the red border at the foot of the scene, between two of its pearls.
fn shows_foot_of_scene(tab: BrowserTab) -> Bool {
  (canvas, story) = (tab.bounding_box(css("canvas")), tab.bounding_box(css("#story")))
  for step in 1..50 {
    y = (story.y - canvas.y) * (1.0 - F64(step) / 100.0)
    color = tab.color_at(css("canvas"), canvas.width / 2.0 + 14.0, y)
    if color.r > 150 and color.g < 80 { return true }
  }

  false
}

test "on a tablet, the story leaves all of its scene showing" {
  set_time_limit(120s)
  tab = open_window("/?trial=19200")
  expect shows_foot_of_scene(tab)
  tab.resize(1024, 768)
  wait(250ms)
  expect shows_foot_of_scene(tab)
}

test "at any width, the longest stories show in full beneath the whole of their scenes" {
  set_time_limit(240s)
  tab = open_window("/?trial={each(15_000, 52_020)}")
  for width in 880..=1680 by 80 {
    tab.resize(width, 1040)
    wait(250ms)
    expect shows_foot_of_scene(tab)
    acts = tab.bounding_box(css(".acts"))
    expect acts.y + acts.height <= 1040.0
  }
}

// Tabs to a control and presses it. Each control on the way has to be in sight.
fn press_by_keys(tab: BrowserTab, target: Str, window_height: Int, key: Str = "tab") {
  while not tab.is_focused(target) {
    tab.press(key)
    expect tab.count(css("article :focus")) == 1
    (control, canvas) = (tab.bounding_box(css(":focus")), tab.bounding_box(css("canvas")))
    ceiling = if canvas.x == 0.0 {
      canvas.y + canvas.height
    } else {
      tab.bounding_box(css("#story")).y
    }

    expect ceiling < control.y + control.height / 2.0 < F64(window_height)
  }

  tab.press("enter")
  wait(1s)
  for part in ["html", "article"] { expect not tab.overflows_horizontally(css(part)) }
}

test "on four screens, a what-if can be tried, compared and undone by the keyboard alone" {
  set_time_limit(400s)
  (width, height) = each((390, 800), (1024, 768), (1366, 680), (1440, 900))
  tab = open_window("/?trial=93002")
  tab.set_reduced_motion(true)
  tab.resize(width, height)
  tab.focus("What if…")
  for choice in ["Fog", "She eats the evidence"] {
    for target in ["What if…", css(".what-if", showing: choice)] {
      press_by_keys(tab, target, height)
      expect shows_foot_of_scene(tab) and (width > 390 or begins_beneath_scene(tab))
    }
  }

  press_by_keys(tab, css(".changed summary"), height)
  expect tab.texts(css(".old-words"))[0].starts_with("Mirabelle bolts into the fog")

  // This story has every button, and its verdict still takes one line.
  expect tab.count(css("article header button")) == 5
  expect tab.bounding_box(css("article h2")).height < 35.0

  press_by_keys(tab, "Undo", height, key: "shift+tab")
  press_by_keys(tab, back, height)
  expect tab.address() == "/?trial=93002"

  press_by_keys(tab, "Their hearts", height)
  expect not tab.overflows_horizontally(css("dialog"))
  last = tab.bounding_box(css("dialog li:last-child"))
  expect width == 390 or last.y + last.height < F64(height)
}

// Tabs to one of the filter's controls and presses it. The filter mustn't move as the answer does.
fn filter_by_keys(tab: BrowserTab, target: Str) {
  while not tab.is_focused(target) { tab.press("tab") }
  before = tab.bounding_box(css("[role=tabpanel]"))
  tab.press("enter")
  wait(250ms)
  expect tab.bounding_box(css("[role=tabpanel]")).y.is_near(before.y, 1.0)
  for part in ["html", "article"] { expect not tab.overflows_horizontally(css(part)) }
}

test "on four screens, the rescues can be filtered and followed by the keyboard alone" {
  set_time_limit(400s)
  (width, height) = each((390, 800), (1024, 768), (1366, 680), (1440, 900))
  tab = open_window("/?trial=93002")
  tab.set_reduced_motion(true)
  tab.resize(width, height)
  tab.focus(ask)
  press_by_keys(tab, ask, height)

  filter_by_keys(tab, css(".choice", showing: "Fog"))
  expect tab.texts(css(".rescue")) == ["Fog"]
  filter_by_keys(tab, "Remove Fog")
  expect tab.count(css(".rescue")) == 5

  tab.focus(css(".choice", showing: "Thunder"))
  filter_by_keys(tab, css(".choice", showing: "Hail"))
  mercy = "Go to the nearest mercy in the lit glass, 3 changes away"
  while tab.count(css("article :focus")) == 0 { tab.press("shift+tab") }
  expect tab.is_focused(mercy)
  button = tab.bounding_box(mercy)
  expect button.y + button.height < F64(height)
  expect width > 390 or not button.overlaps(tab.bounding_box(css("canvas")))
  press_by_keys(tab, mercy, height)
  expect tab.address() == "/?trial=03162" and shows_foot_of_scene(tab)
  press_by_keys(tab, back, height)
  expect tab.address() == "/?trial=93002"
}

test "on a phone, a filter stays under the finger while the answer above it shrinks and grows" {
  set_time_limit(120s)
  tab = open_window("/?trial=93002")
  tab.resize(390, 800)
  tab.tap(ask)
  hail = css(".choice", showing: "Hail")
  tab.hover(hail)
  before = tab.bounding_box(hail)
  for rescues in [1, 5] {
    tab.tap(hail)
    wait(250ms)
    expect tab.count(css(".rescue")) == rescues and tab.bounding_box(hail).y.is_near(before.y, 1.0)
  }
}

test "no run of random clicks and keys breaks the page" {
  set_time_limit(180s)
  open_window().run_random_steps(40)
}
