// A scene is a stack of layers, in a circle about the origin. Many scenes share each layer.
import math { tau }
import ../rose/geometry { polar }
import ./person { perrine }
import ./piece { Picture, disc, glass, green, line, placed, ruby, white }
import ./sow { loaf, sow }

// This takes in the border.
pub const scene_radius = 108.0

pub type Layer = emblem

pub fn Layer.picture(self) -> Picture {
  match self {
    :emblem => emblem()
  }
}

// The hub of the window shows the two of them before any of this happened.
fn emblem() -> Picture {
  rays(["#8f1730", "#a81d38", "#7a142e"])
    + [glass(green, "M-92 40 Q0 22 92 40 A100 100 0 0 1 -92 40 Z")]
    + placed(perrine(true), 53, 52, scale: 1.9, is_mirrored: true)
    + placed(sow(:nuzzles), -36, 12, scale: 1.6)
    + placed(loaf(0, 0), 0, 76, scale: 1.8)
    + border()
}

fn rays(colors: [Str]) -> Picture {
  count = 18
  List.filled_by(count, index => {
    from = polar(100, tau * F64(index) / F64(count))
    to = polar(100, tau * F64(index + 1) / F64(count))
    glass(colors[index % colors.size], "M0 -20 L{from.x} {from.y} A100 100 0 0 1 {to.x} {to.y} Z")
  })
}

fn border() -> Picture {
  ring = disc(ruby, 0, 0, 102).path
  pearls = List.filled_by(40, index => polar(102, tau * F64(index) / 40.0))
  dots = pearls.map(pearl => "M{pearl.x} {pearl.y} h0.01").join(" ")
  [
    line(ring, width: 10),
    line(ring, color: ruby, width: 6),
    line(dots, width: 5.5),
    line(dots, color: white, width: 3.4),
  ]
}
