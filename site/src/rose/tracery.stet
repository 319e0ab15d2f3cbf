// The plan of the stonework. The rose has ten petals, one for each judge, and each petal has ten
// openings, called lights, one for each witness. The window's center is the origin.
import math { pi, tau }
import ./geometry { Bounds, Point, Polygon, polar }

pub const hub_radius = 0.128
pub const rim_radius = 1.17
pub const rose_radius = 1.245
pub const petal_angle = tau / 10.0

// A form is drawn along the x axis, at its real distance from the center, and then turned into
// place. A lancet is one of `abreast` that share the width of a petal.
pub type Form =
  | lancet(foot: F64, shoulder: F64, tip: F64, abreast: F64)
  | roundel(distance: F64, radius: F64)

pub table Tier | form: Form                        | places: List<F64> {
  inner        | :lancet(0.145, 0.27, 0.374, 1.0)  | [0.0]
  middle       | :lancet(0.38, 0.51, 0.592, 2.0)   | [-0.25, 0.25]
  outer        | :lancet(0.598, 0.755, 0.818, 4.0) | [-0.375, -0.125, 0.125, 0.375]
  eye          | :roundel(0.903, 0.093)            | [-0.22, 0.22]
  crown        | :roundel(1.048, 0.088)            | [0.0]
}

const half_mullion = 0.007
const curve_steps = 12

fn half_width(distance: F64, shoulder: F64, tip: F64, abreast: F64) -> F64 {
  into_head = max(0.0, (distance - shoulder) / (tip - shoulder))
  (distance * (petal_angle / abreast / 2.0).tan() - half_mullion) * (1.0 - into_head.pow(2.6))
}

fn lancet_outline(foot: F64, shoulder: F64, tip: F64, abreast: F64) -> Polygon {
  head =
    List.filled_by(curve_steps, step => shoulder + (tip - shoulder) * F64(step) / F64(curve_steps))
  side = ([foot] + head).map(x => Point(x, half_width(x, shoulder, tip, abreast)))
  Polygon {
    corners: side.map(point => Point(point.x, -point.y)) + [Point(tip, 0.0)] + side.reversed(),
  }
}

fn roundel_outline(distance: F64, radius: F64) -> Polygon {
  sides = 4 * curve_steps
  rim = List.filled_by(sides, side => polar(radius, tau * F64(side) / F64(sides)))
  Polygon { corners: rim.map(point => Point(point.x + distance, point.y)) }
}

pub fn Form.outline(self) -> Polygon {
  match self {
    :lancet(foot, shoulder, tip, abreast) => lancet_outline(foot, shoulder, tip, abreast)
    :roundel(distance, radius) => roundel_outline(distance, radius)
  }
}

// Glass has a grain, which runs from foot to tip in a lancet, and from hub to rim in a roundel.
// These two give a point's position across that grain, and along it.
pub fn Form.across(self, point: Point) -> F64 {
  match self {
    :lancet(_, shoulder, tip, abreast) => point.y / half_width(point.x, shoulder, tip, abreast)
    :roundel(distance, _) => point.y.atan2(point.x - distance)
  }
}

pub fn Form.along(self, point: Point) -> F64 {
  match self {
    // Leaning the sides back makes each band a chevron, which echoes the arch.
    :lancet(_, _, _, _) => point.x + 0.45 * point.y.abs()
    :roundel(distance, _) => point.distance_to(Point(distance, 0.0))
  }
}

// The first petal points straight up, and the others follow it clockwise.
pub fn angle_of_petal(petal: Int) -> F64 { F64(petal) * petal_angle - pi / 2.0 }

pub data Light { tier: Tier, angle: F64, bounds: Bounds }

fn plan_lights() -> List<Light> {
  var planned = List<Light>()
  for petal in 0..10 {
    for tier in Tier.all {
      for place in tier.places {
        angle = angle_of_petal(petal) + place * petal_angle
        planned.push(Light { tier, angle, bounds: tier.form.outline().turned(angle).bounds() })
      }
    }
  }

  planned
}

// A light's position here is the first two digits of its trials' numbers.
pub const lights = plan_lights()

// A foil is a small flower of red and green glass that fills a gap in the stone. It's only an
// ornament, and holds no trials. Every petal has the same ones.
pub data Foil { distance: F64, place: F64, radius: F64, lobes: Int }

pub const foils = [
  Foil { distance: 0.352, place: 0.5, radius: 0.021, lobes: 3 },
  Foil { distance: 0.574, place: 0.0, radius: 0.018, lobes: 3 },
  Foil { distance: 0.574, place: 0.5, radius: 0.018, lobes: 3 },
  Foil { distance: 0.832, place: 0.0, radius: 0.03, lobes: 4 },
  Foil { distance: 0.842, place: 0.5, radius: 0.04, lobes: 4 },
  Foil { distance: 1.072, place: 0.5, radius: 0.078, lobes: 6 },
  Foil { distance: 1.122, place: 0.29, radius: 0.031, lobes: 3 },
  Foil { distance: 1.122, place: -0.29, radius: 0.031, lobes: 3 },
]

pub fn Foil.angle(self, petal: Int) -> F64 { angle_of_petal(petal) + @place * petal_angle }
