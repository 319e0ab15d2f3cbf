// What the page tests share: ways to aim at the window, and to read its glass.
import test_tabs { BrowserTab, css, open_blank_tab, wait }
import ./court/hearing { hold }
import ./court/trial { Factor, Trial }
import ./rose/camera { Camera, Frame }
import ./rose/geometry { Point }
import ./rose/glazing { Glazing }

pub fn open_window(address: Str = "/") -> BrowserTab {
  tab = open_blank_tab()
  tab.set_frame_rate(8)
  tab.visit(address)
  settle()
  tab
}

// Waits for any glide to end, and for every tile to be painted.
pub fn settle() { wait(4s) }

// Takes a step from the open story, by the what-if that has this label.
pub fn choose(tab: BrowserTab, label: Str) {
  tab.click("What if…")
  tab.click(css(".what-if span", text: label))
  settle()
}

// Adds these choices of one factor to the filter, or takes them out.
pub fn toggle_picks(tab: BrowserTab, factor: Factor, labels: [Str]) {
  tab.click(css("[role=tab]", text: factor.label))
  for label in labels { tab.click(css(".choice .name", text: label)) }
}

pub fn frame_of(tab: BrowserTab) -> Frame {
  box = tab.bounding_box(css("canvas"))
  Frame { width: box.width, height: box.height }
}

// While all of the window shows, a shard is hardly larger than a pixel. This finds a pixel that's
// well inside one with the given verdict, and returns it with the shard's trial.
pub fn pixel_over(tab: BrowserTab, goes_home: Bool, row: F64 = 250.0) -> (Point, Trial) {
  (frame, rose) = (frame_of(tab), Glazing())
  for column in 300..900 {
    pixel = Point(F64(column), row)
    point = Camera {}.point_under(pixel, frame)
    trial = rose.trial_at(point) else continue
    room = rose.shard_of(trial).room
    is_central = room.center.distance_to(point) < room.radius / 2.0
    if is_central and hold(trial).acquits() == goes_home { return (pixel, trial) }
  }

  panic("the row has no such shard")
}

// Where a trial's shard is, while all of the window shows.
pub fn pixel_of(tab: BrowserTab, trial: Trial) -> Point {
  Camera {}.pixel_of(Glazing().shard_of(trial).room.center, frame_of(tab))
}

pub fn click_at(tab: BrowserTab, pixel: Point) {
  tab.point_at(css("canvas"), pixel.x, pixel.y)
  tab.pointer_down()
  tab.pointer_up()
  settle()
}

// Spreads two fingers about a pixel. A test's wheel can only turn over the middle of the canvas.
pub fn pinch(tab: BrowserTab, pixel: Point, growth: F64) {
  canvas = css("canvas")
  tab.finger_down(canvas, pixel.x - 10.0, pixel.y)
  tab.finger_down(canvas, pixel.x + 10.0, pixel.y, finger: 2)
  tab.finger_move(canvas, pixel.x - 10.0 * growth, pixel.y)
  tab.finger_move(canvas, pixel.x + 10.0 * growth, pixel.y, finger: 2)
  tab.finger_up()
  tab.finger_up(finger: 2)
  settle()
}

pub type Glow = gold | blue | dark

pub fn glow_at(tab: BrowserTab, pixel: Point) -> Glow {
  color = tab.color_at(css("canvas"), pixel.x, pixel.y)
  if max(color.r, color.b) < 90 { return :dark }
  if color.r > color.b { :gold } else { :blue }
}

// Reads down through the open scene's sky, since lead or a band of fog may cover any one row.
pub fn sky_of(tab: BrowserTab) -> Glow {
  x = frame_of(tab).width / 2.0 + 130.0
  column = List.filled_by(12, step => tab.color_at(css("canvas"), x, 115.0 + 8.0 * F64(step)))
  gold = column.count(color => color.r > 180 and color.g > 140 and color.b < 140)
  blue = column.count(color => color.b > 130 and color.r < 90)
  if gold >= 3 and blue == 0 { return :gold }
  if blue >= 3 and gold == 0 { :blue } else { :dark }
}
