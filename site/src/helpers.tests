// What the page tests share: ways to aim at the window, and to read its glass.
import test_tabs { BrowserTab, css, open_blank_tab, role, wait }
import ./court/hearing { hold }
import ./court/trial { Factor, Trial }
import ./rose/camera { Camera, Frame }
import ./rose/geometry { Point }
import ./rose/glazing { Glazing }

pub const ask = "What might have saved her?"
pub const back = "Back to the sad ending"

// Where an open story's scene is centered on the canvas, in a window of the usual 1280 by 800.
pub const scene_middle = Point(464.0, 235.0)

pub fn open_window(address: Str = "/", width: Int = 1280, height: Int = 800) -> BrowserTab {
  tab = open_blank_tab()
  tab.set_frame_rate(8)
  tab.resize(width, height)
  tab.visit(address)
  wait_until_still()
  tab
}

// Waits for any glide to end, and for every tile to be painted.
pub fn wait_until_still() { wait(4s) }

// Sets off from the open story by the rescue that has this label, and doesn't wait to arrive.
pub fn start_rescue(tab: BrowserTab, label: Str) {
  tab.click(ask)
  tab.click(css(".rescue", text: label))
}

// Takes a step from the open story by the what-if that has this label, and waits to arrive.
pub fn take_what_if(tab: BrowserTab, label: Str) {
  tab.click("What if…")
  tab.click(css(".what-if span", text: label))
  wait_until_still()
}

// Opens a chain of one step, from trial 93002 to the fog that saves her, in 93022.
pub fn open_chain(width: Int = 1280, height: Int = 800) -> BrowserTab {
  tab = open_window("/?trial=93002", width, height)
  start_rescue(tab, "Fog")
  wait_until_still()
  tab
}

// Whether that chain is still open. This asks the address, since some screens have no room for the
// story's number.
pub fn is_in_chain(tab: BrowserTab) -> Bool {
  tab.address() == "/?trial=93022" and tab.is_visible(back)
}

// Adds these choices of one factor to the filter, or takes them out.
pub fn toggle_picks(tab: BrowserTab, factor: Factor, labels: [Str]) {
  tab.click(role(:tab, factor.label))
  for label in labels { tab.click(css(".choice .name", text: label)) }
}

// The open story's number, as in "Trial 00042".
pub fn serial(tab: BrowserTab) -> Text? {
  serials = tab.texts(css(".serial"))
  expect serials.size <= 1
  serials.first()
}

pub fn frame_of(tab: BrowserTab) -> Frame {
  box = tab.bounding_box(css("canvas"))
  Frame { width: box.width, height: box.height }
}

// The pixel of the canvas that's at this point of the browser's window.
pub fn on_canvas(tab: BrowserTab, x: F64, y: F64) -> Point {
  canvas = tab.bounding_box(css("canvas"))
  Point(x - canvas.x, y - canvas.y)
}

// While all of the window shows, a shard is hardly larger than a pixel. This finds a pixel that's
// well inside one with the given verdict, and returns it with the shard's trial.
pub fn pixel_over(tab: BrowserTab, goes_home: Bool, row: F64 = 250.0) -> (Point, Trial) {
  (frame, rose) = (frame_of(tab), Glazing())
  for column in 300..900 {
    pixel = Point(F64(column), row)
    point = Camera {}.point_under(pixel, frame)
    trial = rose.trial_at(point) else continue
    room = rose.shard_of(trial).room
    is_central = room.center.distance_to(point) < room.radius / 2.0
    if is_central and hold(trial).acquits() == goes_home { return (pixel, trial) }
  }

  panic("the row has no such shard")
}

// Where a trial's shard is, while all of the window shows.
pub fn pixel_of(tab: BrowserTab, trial: Trial) -> Point {
  Camera {}.pixel_of(Glazing().shard_of(trial).room.center, frame_of(tab))
}

pub fn point_at(tab: BrowserTab, pixel: Point) { tab.point_at(css("canvas"), pixel.x, pixel.y) }

// Drags the glass with the mouse, and doesn't wait afterward.
pub fn drag(tab: BrowserTab, from: Point, to: Point) {
  point_at(tab, from)
  tab.pointer_down()
  point_at(tab, to)
  tab.pointer_up()
}

pub fn click_at(tab: BrowserTab, pixel: Point) {
  point_at(tab, pixel)
  tab.pointer_down()
  tab.pointer_up()
  wait_until_still()
}

// Takes two level fingers from one gap to another, and leaves them down. Finger 1 is on the left.
pub fn hold_pinch(tab: BrowserTab, middle: Point, from: F64, to: F64) {
  canvas = css("canvas")
  tab.finger_down(canvas, middle.x - from / 2.0, middle.y)
  tab.finger_down(canvas, middle.x + from / 2.0, middle.y, finger: 2)
  tab.finger_move(canvas, middle.x - to / 2.0, middle.y)
  tab.finger_move(canvas, middle.x + to / 2.0, middle.y, finger: 2)
}

pub fn lift_both(tab: BrowserTab) {
  tab.finger_up(finger: 2)
  tab.finger_up()
}

// Spreads two fingers about a pixel. A test's wheel can only turn over the middle of the canvas.
pub fn pinch(tab: BrowserTab, pixel: Point, growth: F64) {
  hold_pinch(tab, pixel, 20.0, 20.0 * growth)
  lift_both(tab)
  wait_until_still()
}

pub type Glow = gold | blue | dark

pub fn glow_at(tab: BrowserTab, pixel: Point) -> Glow {
  color = tab.color_at(css("canvas"), pixel.x, pixel.y)
  if max(color.r, color.b) < 90 { return :dark }
  if color.r > color.b { :gold } else { :blue }
}

// Reads down through the open scene's sky, since lead or a band of fog may cover any one row.
pub fn sky_of(tab: BrowserTab) -> Glow {
  x = frame_of(tab).width / 2.0 + 130.0
  column = List.filled_by(12, step => tab.color_at(css("canvas"), x, 115.0 + 8.0 * F64(step)))
  gold = column.count(color => color.r > 180 and color.g > 140 and color.b < 140)
  blue = column.count(color => color.b > 130 and color.r < 90)
  if gold >= 3 and blue == 0 { return :gold }
  if blue >= 3 and gold == 0 { :blue } else { :dark }
}

// Pointing at any shard but the open one brings up a caption, and stone is dark.
pub fn expect_own_scene_above(tab: BrowserTab, spot: Point = scene_middle) {
  point_at(tab, spot)
  expect tab.count(css("article")) == 1 and tab.count(css(".caption")) == 0
  expect [0.0, 4.0, 8.0, 12.0].any(down => glow_at(tab, Point(spot.x, spot.y + down)) != :dark)
}
