// The weather in each scene: what's in the sky on either side of the judge, and the ground.
import ../court/cast { Weather }
import ./piece {
  Picture, Piece, disc, glass, gray, green, ice, line, placed, ruby, rust, slate, straw, violet,
  white,
}

pub fn ground(color: Literal) -> Picture {
  [
    glass(color, "M-99 14 Q0 2 99 14 A100 100 0 0 1 -99 14 Z"),
    line(
      "M-84 54 Q-50 64 -44 90 M84 54 Q50 66 44 90 M-54 70 Q0 96 54 70 M-30 20 L-40 50 M30 20 L38 50",
      width: 1.3,
    ),
    line("M-14 95 l-2 -5 m4 5 v-6 m2 6 l2 -5 M16 94 l-2 -5 m4 5 v-6 m2 6 l2 -5", width: 0.6),
  ]
}

fn cloud(color: Literal) -> Piece {
  glass(
    color,
    "M-18 0 C-27 0 -26 -11 -17 -10 C-16 -21 -2 -22 2 -14 C9 -20 19 -15 17 -9 C26 -9 25 0 18 0 Z",
  )
}

fn sun(color: Literal) -> Picture {
  var rays: Picture = []
  for ray in 0..12 {
    rays.extend(placed([glass(color, "M-3.5 -10 L0 -21 L3.5 -10 Z")], 0, 0, degrees: F64(30 * ray)))
  }

  rays + [disc("#fff3b8", 0, 0, 11), line("M-5 -2 h2 M3 -2 h2 M-3 4 q3 2 6 0")]
}

// A light line with a dark edge shows against both a gold sky and a blue one.
fn streak(path: Str, color: Literal, width: F64) -> Picture {
  [line(path, width: width + 1.8), line(path, color: color, width: width)]
}

fn falling(thing: [Piece]) -> Picture {
  spots = [
    (-22.0, 9.0), (-8.0, 8.0), (7.0, 9.0), (-30.0, 23.0), (-15.0, 22.0), (0.0, 23.0), (-36.0, 38.0),
    (-8.0, 36.0), (9.0, 35.0),
  ]
  spots.flat_map(((x, y)) => placed(thing, x, y))
}

fn on_the_left(picture: [Piece]) -> Picture { placed(picture, -50, -55) }

fn on_the_right(picture: [Piece]) -> Picture { placed(picture, 50, -55, is_mirrored: true) }

fn on_both_sides(picture: [Piece]) -> Picture { on_the_left(picture) + on_the_right(picture) }

fn shower(color: Literal, thing: [Piece]) -> Picture {
  on_both_sides(falling(thing) + [cloud(color)])
}

fn rainbow() -> Picture {
  var bands: Picture = []
  for index, color in [ruby, "#fff3b8", green, violet] {
    radius = 86 - 6 * index
    bands.extend(streak("M{-radius} 16 V4 A{radius} {radius} 0 0 1 {radius} 4 V16", color, 5.0))
  }

  bands
}

fn fog() -> Picture {
  high = "M-6 -22 q10 -4 22 0 M-18 -8 q10 -5 20 0 t18 0 M-28 6 q12 -5 24 0 t20 0"
  low = "M-36 20 q14 -5 28 0 t24 0 M-40 34 q14 -5 28 0 t26 0"
  streak("{high} {low}", "#d5dae6", 6.0)
}

fn gusts() -> Picture {
  path = "M-18 -6 H8 c10 0 8 -13 0 -9 M-28 6 H12 c9 0 7 11 0 8 M-36 22 H-4 c10 0 8 13 0 9"
  streak(path, white, 2.0)
}

fn haze() -> Picture {
  path = "M-14 22 q-6 -7 0 -14 t0 -14 M-2 16 q-6 -7 0 -14 t0 -14 M10 10 q-6 -7 0 -14 t0 -14"
  streak(path, rust, 2.0)
}

fn storm() -> Picture {
  [glass(white, "M-4 -2 L-14 17 H-6 L-14 38 L6 11 H-2 L6 -2 Z"), cloud(slate)]
}

fn icicles() -> Picture {
  points = "-39 45 -34 18 -28 34 -23 2 -16 24 -11 -10 -4 14 1 -19 8 0 13 -26 19 -12 25 -41"
  [glass(ice, "M-44 24 L{points} Q-26 -26 -44 24 Z")]
}

fn sky(weather: Weather) -> Picture {
  match weather {
    :sun => on_the_left(sun(straw)) + on_the_right([cloud(white)])
    :rain => shower(gray, [glass(ice, "M0 -5 Q-6 4 0 4 Q6 4 0 -5 Z")])
    :fog => on_both_sides(fog())
    :wind => on_both_sides(gusts())
    :heat => on_the_left(placed(sun(ruby), 0, 4, scale: 1.2)) + on_the_right(haze())
    :thunder => on_both_sides(storm())
    :hail => shower(slate, [disc(white, 0, 0, 3)])
    :frost => on_both_sides(icicles())
    :snow => shower(white, streak("M0 -4 V4 M-3.5 -2 L3.5 2 M3.5 -2 L-3.5 2", white, 1.1))
    :rainbow => rainbow()
  }
}

table grass_in(weather: Weather) -> Literal {
  :sun     => green
  :rain    => "#27765c"
  :fog     => "#7f9c8f"
  :wind    => "#4f9a4a"
  :heat    => "#a8863c"
  :thunder => "#215c48"
  :hail    => "#6b8248"
  :frost   => "#9cc9c6"
  :snow    => "#e6eef7"
  :rainbow => "#3aa35e"
}

pub fn landscape(weather: Weather) -> Picture { sky(weather) + ground(grass_in(weather)) }
