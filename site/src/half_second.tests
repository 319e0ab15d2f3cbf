// For half a second after a click closes something, the glass ignores a second click.
import test_tabs { BrowserTab, css, wait }
import ./helpers {
  ask, back, click_at, is_in_chain, on_canvas, open_chain, open_window, point_at, serial,
  start_rescue, take_what_if, wait_until_still,
}
import ./rose/geometry { Point }

with test_tabs

// Clicks a control, and then the glass that's in its place after each of the pauses. `stories` is
// how many must be open meanwhile.
fn click_through(
  tab: BrowserTab,
  target: Str,
  pauses: [Duration],
  by_finger: Bool = false,
  stories: Int = 0,
) {
  control = tab.bounding_box(target)
  pixel = on_canvas(tab, control.x + control.width / 2.0, control.y + control.height / 2.0)
  if by_finger { tab.tap(target) } else { tab.click(target) }
  for pause in pauses {
    wait(pause)
    expect tab.count(css("article")) == stories
    if by_finger {
      tab.finger_down(css("canvas"), pixel.x, pixel.y)
      tab.finger_up()
    } else {
      point_at(tab, pixel)
      tab.pointer_down()
      tab.pointer_up()
    }
  }

  wait_until_still()
}

test "a quick second click on a step or an undo doesn't fall through to the glass" {
  set_time_limit(180s)
  by_finger = each(false, true)
  tab = open_window("/?trial=93002")
  tab.resize(1440, 900)
  tab.click(ask)
  click_through(tab, css(".rescue", text: "Fog"), [150ms], by_finger: by_finger)
  expect serial(tab) == "Trial 93022"
  click_through(tab, back, [150ms], by_finger: by_finger)
  expect serial(tab) == "Trial 93002" and not tab.is_visible("Undo")
}

test "a click counts again after half a second, during the glide and just after an ignored one" {
  set_time_limit(180s)
  (pauses, counts) = each(([250ms, 240ms], false), ([490ms, 20ms], true))
  tab = open_window("/?trial=93002")
  take_what_if(tab, "Fog")
  is_undo = each(true, false)
  if not is_undo { tab.click("What if…") }
  target = if is_undo { back } else { css(".what-if span", text: "The Inquisitor") }
  click_through(tab, target, pauses)
  expect tab.count(css("article")) == 1
  expect tab.is_visible(if is_undo { "Trial 93002" } else { "Trial 63022" }) == not counts
  expect tab.is_visible("Undo") == (not is_undo and not counts)
}

test "with no glide, each move has its own half second without a click or a caption" {
  set_time_limit(120s)
  tab = open_window("/?trial=93002")
  tab.set_reduced_motion(true)
  start_rescue(tab, "Fog")
  wait(400ms)
  tab.click(back)
  wait(400ms)
  tab.point_at(css("canvas"), 880.0, 270.0)
  expect tab.count(css(".caption")) == 0
  click_at(tab, Point(880.0, 270.0))
  expect serial(tab) == "Trial 93002" and tab.count(css(".caption")) == 1
}

// Clicks whatever is at a point of the browser's window.
fn click_window(tab: BrowserTab, x: F64, y: F64) {
  tab.point_at(css("html"), x, y - tab.bounding_box(css("html")).y)
  tab.pointer_down()
  tab.pointer_up()
}

test "a double click on the story's × shows the whole window, where a click works again" {
  set_time_limit(120s)
  tab = open_chain(1440, 900)
  click_through(tab, "Back to the whole window", [150ms])
  expect serial(tab) is none and tab.is_disabled("Zoom out")
  click_window(tab, 1000.0, 300.0)
  wait_until_still()
  expect serial(tab) == "Trial 11964"
}

test "a double click that closes their hearts keeps the chain" {
  set_time_limit(120s)
  tab = open_chain(1024, 768)
  tab.click("Their hearts")
  wait(1s)
  click_through(tab, "Close", [150ms], stories: 1)
  expect tab.count(css("dialog")) == 0 and is_in_chain(tab)
}

test "a double click that closes the jury opens no story" {
  set_time_limit(120s)
  tab = open_window("/", 1440, 900)
  tab.click("Meet the jury")
  wait(1s)
  click_through(tab, "Close", [150ms])
  expect tab.count(css("dialog")) == 0 and serial(tab) is none
}

test "a button that's pressed by a key has its half second, but only if it closes a story" {
  set_time_limit(120s)
  tab = open_window("/?trial=93002", 1440, 900)
  tab.set_reduced_motion(true)
  tab.press_in("Back to the whole window", "enter")
  wait(150ms)
  click_window(tab, 1000.0, 300.0)
  wait_until_still()
  expect serial(tab) is none

  tab.click("Zoom in")
  tab.click("Show all")
  wait(150ms)
  click_window(tab, 1000.0, 300.0)
  wait_until_still()
  expect serial(tab) == "Trial 11964"
}

// Shows the whole window by a key, which is never ignored, and then tries to open a story.
fn glass_takes_click(tab: BrowserTab) -> Bool {
  tab.press_in(css("canvas"), "0")
  click_window(tab, 552.0, 270.0)
  wait(10ms)
  serial(tab) is not none
}

test "whichever button closes a story or a sheet, the glass then ignores a click" {
  set_time_limit(400s)
  tab = open_window()
  tab.set_reduced_motion(true)
  var pressed = 0, closers = 0
  loop {
    tab.visit("/?trial=93002")
    start_rescue(tab, "Fog")
    wait(1s)
    buttons = tab.bounding_boxes(css("button:not(.choice, [role=tab])"))
    button = buttons.get(pressed) else break
    click_window(tab, button.x + button.width / 2.0, button.y + button.height / 2.0)
    pressed += 1
    opened_sheet = tab.count(css("dialog")) == 1
    if opened_sheet {
      wait(1s)
      tab.click("Close")
    }

    wait(480ms)
    has_closed = opened_sheet or serial(tab) != "Trial 93022"
    expect glass_takes_click(tab) == not has_closed
    if has_closed {
      closers += 1
      wait(40ms)
      expect glass_takes_click(tab)
    }
  }

  // Of them all, only "Zoom in" and "What if…" close nothing.
  expect (pressed, closers) == (15, 13)
}

test "a click outside a sheet has its half second too, and Escape has none" {
  set_time_limit(120s)
  tab = open_window("/?trial=93002")
  tab.set_reduced_motion(true)
  tab.click(each("Their hearts", "Meet the jury"))
  wait(1s)
  sheet = tab.bounding_box(css("dialog"))
  tab.point_at(css("dialog"), -20.0, sheet.height / 2.0)
  tab.pointer_down()
  tab.pointer_up()
  expect tab.count(css("dialog")) == 0 and not glass_takes_click(tab)

  wait(1s)
  tab.click("Meet the jury")
  wait(1s)
  tab.press("escape")
  expect glass_takes_click(tab)

  wait(1s)
  tab.press("escape")
  wait(10ms)
  expect serial(tab) is none and glass_takes_click(tab)
}

test "a click on the glass has no half second, though it closes a story" {
  set_time_limit(120s)
  tab = open_window("/?trial=93002")
  tab.set_reduced_motion(true)
  click_window(tab, 1232.0, 270.0)
  wait(10ms)
  expect serial(tab) is some(neighbor) and neighbor != "Trial 93002"
  expect glass_takes_click(tab)
}
