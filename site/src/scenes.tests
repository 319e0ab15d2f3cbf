// Reads the leaded scenes back from the canvas.
import test_tabs { BrowserTab, css, wait }
import ./art/piece {
  azure, black, gray, green, oak, pink, ruby, rust, slate, straw, teal, violet, white,
}
import ./court/hearing { hold }
import ./court/jury { Juror }
import ./court/trial { Trial }
import ./helpers { Glow, glow_at, open_window, scene_middle }
import ./rose/geometry { Circle, Point }

with test_tabs

// These are in the order of each factor's choices.
const judges_robes = [black, green, ruby, violet, violet, ruby, white, teal, ruby, oak]
const witnesses_robes = [teal, rust, slate, black, gray, violet, azure, oak, teal, white]
const advocates_robes = [oak, violet, oak, teal, white, rust, azure, straw, gray, black]

const grasses: List<Text> = [
  "#2e8f55", "#27765c", "#7f9c8f", "#4f9a4a", "#a8863c", "#215c48", "#6b8248", "#9cc9c6", "#e6eef7",
  "#3aa35e",
]

// The pixel at a point of a scene, whose own units run to 108 at its border.
fn spot(scene: Circle, x: F64, y: F64) -> Point {
  Point(scene.center.x + x * scene.radius / 108.0, scene.center.y + y * scene.radius / 108.0)
}

// The streaks in the glass can take a color up to 16% of the way to black or white.
fn is_colored(tab: BrowserTab, pixel: Point, hex: Str) -> Bool {
  color = tab.color_at(css("canvas"), pixel.x, pixel.y)
  for at, seen in [color.r, color.g, color.b] {
    painted = hex[1 + 2 * at..3 + 2 * at].parse_digits(16) else panic("the color is in hex")
    if not (84 * painted <= 100 * seen <= 84 * painted + 16 * 255) { return false }
  }

  true
}

fn glow_for(is_mercy: Bool) -> Glow {
  if is_mercy { :gold } else { :blue }
}

fn expect_votes_and_weather(tab: BrowserTab, scene: Circle, trial: Trial) {
  jury = hold(trial)
  expect Juror.all.map(juror => glow_at(tab, spot(scene, 12.0 * F64(Int(juror) - 4), 6.0)))
    == Juror.all.map(juror => glow_for(jury.heart(juror).is_merciful()))
  expect glow_at(tab, spot(scene, 24.0, -90.0)) == glow_for(jury.acquits())
  expect is_colored(tab, spot(scene, 0.0, 91.0), grasses[Int(trial.weather)])
}

// Between them, these trials have all fifty choices. Their digits differ, so that a mix-up between
// two factors would show. The last two have four votes and five.
const samples = [
  1723, 12_834, 23_945, 34_056, 45_167, 56_278, 67_389, 78_490, 89_501, 90_612, 0, 60,
]

test "a scene shows its own trial's cast, votes and ending" {
  set_time_limit(180s)
  tab = open_window()
  tab.resize(1280, 800, pixel_ratio: 2.0)
  scene = Circle { center: scene_middle, radius: 212.1 }
  for number in samples {
    trial = Trial.numbered(number)
    tab.visit("/?trial={number}")
    wait(250ms)
    expect_votes_and_weather(tab, scene, trial)
    expect is_colored(tab, spot(scene, -10.5, -41.0), judges_robes[Int(trial.judge)])
    expect is_colored(tab, spot(scene, -72.6, 48.0), witnesses_robes[Int(trial.witness)])
    expect is_colored(tab, spot(scene, 71.4, 52.5), advocates_robes[Int(trial.advocate)])
    expect is_colored(tab, spot(scene, -19.0, 57.0), pink)

    // Perrine has a flower in her hair when the ending is happy.
    expect is_colored(tab, spot(scene, 44.6, 30.0), white) == hold(trial).acquits()
  }
}

test "a small scene, which is stamped and not drawn, shows its own votes and weather" {
  set_time_limit(180s)
  tab = open_window()
  tab.resize(400, 460)
  for number in samples {
    tab.visit("/?trial={number}")
    wait(250ms)
    expect_votes_and_weather(
      tab,
      Circle { center: Point(200.0, 115.0), radius: 103.8 },
      Trial.numbered(number),
    )
  }
}
