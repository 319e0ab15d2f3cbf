// Pictures are lists of pieces, from back to front. A piece's shape is written as an SVG path.
import ../rose/geometry { Point, origin }

pub const ink: Literal = "#1a1216"
pub const white: Literal = "#f6f0e2"
pub const gray: Literal = "#9aa3b5"
pub const slate: Literal = "#4d5266"
pub const black: Literal = "#2c2836"
pub const ruby: Literal = "#c0233c"
pub const rust: Literal = "#c2622d"
pub const straw: Literal = "#eec564"
pub const oak: Literal = "#8a5630"
pub const green: Literal = "#2e8f55"
pub const teal: Literal = "#23898f"
pub const azure: Literal = "#4f86e8"
pub const ice: Literal = "#cbe7fb"
pub const violet: Literal = "#7c3f9d"
pub const skin: Literal = "#f5cfa8"
pub const pink: Literal = "#f9b4b4"
pub const blush: Literal = "#e9848f"

// Glass is filled and set in lead. A line is painted on, and has a width.
pub type Finish = glass | line(F64)

// Where a piece's own origin, and a step along each of its axes, end up in the picture.
pub data Placement {
  base: Point = origin,
  right: Point = Point(1.0, 0.0),
  down: Point = Point(0.0, 1.0),
}

pub data Piece { path: Text, color: Literal, finish: Finish, placement: Placement = Placement {} }

pub type Picture = List<Piece>

pub fn glass(color: Literal, path: Str) -> Piece { Piece { path, color, finish: :glass } }

pub fn line(path: Str, color: Literal = ink, width: F64 = 0.8) -> Piece {
  Piece { path, color, finish: :line(width) }
}

pub fn oval(color: Literal, x: F64, y: F64, across: F64, down: F64) -> Piece {
  half = "a{across} {down} 0 1 0"
  glass(color, "M{x - across} {y} {half} {2.0 * across} 0 {half} {-2.0 * across} 0 Z")
}

pub fn disc(color: Literal, x: F64, y: F64, radius: F64) -> Piece {
  oval(color, x, y, radius, radius)
}

// Mirrors, scales and turns a picture, in that order, and then puts its origin at (x, y).
pub fn placed(
  picture: [Piece],
  x: F64,
  y: F64,
  scale: F64 = 1.0,
  degrees: F64 = 0.0,
  is_mirrored: Bool = false,
) -> Picture {
  stretch = Point(if is_mirrored { -scale } else { scale }, scale)
  picture.map(piece => {
    base = bent(piece.placement.base, stretch, degrees)
    placement = Placement {
      base: Point(base.x + x, base.y + y),
      right: bent(piece.placement.right, stretch, degrees),
      down: bent(piece.placement.down, stretch, degrees),
    }

    Piece { ..piece, placement }
  })
}

fn bent(point: Point, stretch: Point, degrees: F64) -> Point {
  Point(point.x * stretch.x, point.y * stretch.y).turned(degrees.to_radians())
}

test "placing a placed picture carries its parts along" {
  hand = placed([line("M0 0 H1")], 10.0, 5.0)
  body = placed(hand, 100.0, 0.0, scale: 2.0, is_mirrored: true)
  expect body[0].placement
    == Placement { base: Point(80.0, 10.0), right: Point(-2.0, 0.0), down: Point(0.0, 2.0) }
}
