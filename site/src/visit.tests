import test_tabs { BrowserTab, css, wait }
import ./helpers { open_window }
import ./rose/geometry { Circle }
import ./rose/reading { close_up }

with test_tabs

const back = "Back to the sad ending"
const desk = Frame { width: 928.0, height: 800.0, story_height: 330.0 }

fn room_numbered(number: Int) -> Circle { Glazing().shard_of(Trial.numbered(number)).room }

// Sets off from trial 93002 to the fog that saves her, in 93022.
fn start_rescue() -> BrowserTab {
  tab = open_window("/?trial=93002")
  tab.click("What might have saved her?")
  tab.click(css(".rescue", text: "Fog"))
  tab
}

// Drags one scene to where another is, at the zoom of the last one that was glided to.
fn drag_across(tab: BrowserTab, from: Int, to: Int, framed: Int) {
  scale = close_up(room_numbered(framed), desk).scale(desk)
  (start, end) = (room_numbered(from).center, room_numbered(to).center)
  strokes = (start.distance_to(end) * scale / 200.0).ceil()
  stroke = Point((start.x - end.x) * scale / strokes, (start.y - end.y) * scale / strokes)
  for _ in 0..strokes.to_int_clamped(1, 100) {
    tab.point_at(css("canvas"), 464.0, 235.0)
    tab.pointer_down()
    tab.point_at(css("canvas"), 464.0 + stroke.x, 235.0 + stroke.y)
    tab.pointer_up()
  }

  expect tab.texts(css(".serial")) == ["Trial {to}"]
}

test "there's no way back to a sad ending once another story has been read" {
  set_time_limit(120s)
  tab = start_rescue()
  here = each(93_002, 93_022)  // The drag either cuts the glide short, or comes after it.
  if here == 93_022 { helpers.settle() }
  drag_across(tab, here, 93_012, here)
  drag_across(tab, 93_012, 93_022, here)
  expect not tab.is_visible(back) and tab.count(css(".changed")) == 0
}

test "the way back is still there if the glide along it is cut short" {
  set_time_limit(120s)
  tab = start_rescue()
  helpers.settle()
  tab.click(back)
  tab.press_in(css("canvas"), "+")
  expect tab.texts(css(".serial")) == ["Trial 93022"]
  tab.click(back)
  helpers.settle()
  expect tab.texts(css(".serial")) == ["Trial 93002"]
}
