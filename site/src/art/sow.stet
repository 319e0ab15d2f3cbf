// Mirabelle, in each of her ten antics. She faces right, and the origin is the middle of her body.
import ../court/cast { Antic }
import ./piece {
  Picture, blush, disc, glass, ink, line, oak, oval, pink, placed, ruby, straw, white,
}

fn body() -> Picture {
  tail = "M-25 -5 c-8 2 -11 -7 -6 -8 c4 0 2 7 -6 5"
  [
    line(tail, width: 3.6),
    line(tail, color: pink, width: 1.6),
    oval(pink, 0, 0, 27, 17),
    glass(blush, "M-19 -12 Q-12 -17 -3 -17 Q-2 -7 -10 -5 Q-18 -4 -19 -12 Z"),
    line("M-20 4 Q-13 0 -10 9 M-4 12 Q2 14 8 12", width: 0.5),
  ]
}

fn head(x: F64, y: F64, degrees: F64, is_eye_shut: Bool = false) -> Picture {
  eye = if is_eye_shut { line("M3 -3 q2.5 2.5 5 0", width: 1.1) } else { disc(ink, 5.5, -3, 1) }
  face = [
    glass(blush, "M1 -10 Q5 -19 12 -17 Q13 -11 8 -7 Z"),
    glass(pink, "M17 -4 Q11 -5 8 -10 C0 -16 -12 -11 -12 0 C-12 12 3 15 11 8 L17 7 Z"),
    oval(blush, 17, 1.5, 3.2, 5.6),
    line("M16.3 0 v0.8 M18 2.4 v0.8", width: 1.1),
    line("M3 5 Q6 8 10 6"),
    glass(blush, "M-9 -7 Q-12 -17 -5 -20 Q1 -16 0 -9 Q-4 -5 -9 -7 Z"),
    eye,
  ]
  placed(face, x, y, degrees: degrees)
}

// The angles are those of the hind legs and the forelegs, where 0 is straight down.
fn legs(hind: F64, fore: F64) -> Picture {
  leg(blush, -9, hind) + leg(blush, 17, fore) + leg(pink, -17, hind) + leg(pink, 9, fore)
}

fn leg(color: Literal, x: F64, degrees: F64) -> Picture {
  placed(
    [glass(color, "M-5 -3 H5 L3 13 H-3 Z"), glass(oak, "M-3 13 H3 L3.5 17 H-3 Z")],
    x,
    10,
    degrees: degrees,
  )
}

fn standing() -> Picture { legs(0, 0) + body() }

fn lying() -> Picture { placed(legs(-68, -72) + body(), 0, 7) }

fn piglets() -> Picture {
  piglet = [
    glass(
      pink,
      "M-4 2 V5 H-2 V3 H1 V5 H3 V2 L6.5 1.5 V-1 L4 -2 L3.5 -5 L1.5 -3 C-7 -6 -7 2 -4 2 Z",
    ),
    line("M3.3 -0.7 h0.1"),
  ]
  var litter: Picture = []
  for index in 0..9 {
    litter.extend(placed(piglet, 6.5 * F64(index) - 20.0, 19.0 + 8.0 * F64(index % 2)))
  }

  litter
}

pub fn loaf(x: F64, y: F64) -> Picture {
  placed([oval(straw, 0, 0, 8, 5), line("M-4 1 l2 -3 M-1 2 l2 -4 M3 2 l2 -3")], x, y)
}

fn note(x: F64, y: F64) -> Picture { placed([glass(white, "M0 0 H4 V-8 H6 V5 H0 Z")], x, y) }

fn flourish(path: Str) -> Picture {
  [line(path, width: 3.0), line(path, color: white, width: 1.4)]
}

pub fn sow(antic: Antic) -> Picture {
  match antic {
    :bolts => placed(
      legs(60, -65) + body() + head(26, -5, 0),
      4,
      -4,
      degrees: 10,
      is_mirrored: true,
    ) + flourish("M22 -24 h14 M30 -18 h10 M8 24 h20")
    :kneels => placed(legs(-14, 75) + body(), 0, 3, degrees: 16)
      + head(25, 6, 25, is_eye_shut: true)
      + [line("M20 -19 a9 3 15 1 0 0.1 -0.4", color: straw, width: 1.8), disc(oak, 37, 26, 2.5)]
    :sneezes => placed(standing() + head(22, -6, -5, is_eye_shut: true), -7, 0)
      + flourish("M38 -12 l5 -7 M40 -7 l7 -3 M40 -1 l6 2")
    :digs => placed(standing(), -2, -1, degrees: 12) + head(22, 10, 50) + [
      glass(oak, "M17 31 Q30 16 45 31 Z"),
      disc(oak, 41, 8, 2.4),
      disc(oak, 12, 28, 2),
      disc(oak, 42, 17, 1.8),
    ]
    :sleeps => lying()
      + head(26, 9, 10, is_eye_shut: true)
      + flourish("M14 -19 h5 l-5 5 h5 M24 -28 h8 l-8 8 h8")
    :eats => standing()
      + loaf(36, 13)
      + head(24, 0, 15)
      + [disc(straw, 31, 24, 1.5), disc(straw, 37, 27, 1.5)]
    :sings => standing()
      + [oval(ruby, 34, -10, 5, 4)]
      + head(21, -11, -45, is_eye_shut: true)
      + note(40, -26)
      + note(-10, -25)
    :nuzzles => placed(standing() + head(25, -6, -15, is_eye_shut: true), 4, 0)
      + [glass(ruby, "M6 -20 C-6 -28 2 -35 6 -29 C10 -35 18 -28 6 -20 Z")]
    :farrows => placed(lying() + head(25, 3, 0), 0, -7) + piglets()
    :rolls => placed(
      legs(15, -10) + body() + head(26, 2, -10, is_eye_shut: true),
      0,
      7,
      degrees: 180,
      is_mirrored: true,
    )
  }
}
