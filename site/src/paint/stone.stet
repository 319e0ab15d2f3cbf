// Paints the stonework, with its ornaments, and the judges' names round the rim.
import browser
import math { pi, tau }
import ../court/cast { Judge }
import ../rose/geometry { Point, origin, polar }
import ../rose/tracery {
  Foil, angle_of_petal, foils, hub_radius, lights, petal_angle, rim_radius, rose_radius,
}
import ./colors { lead, veil }
import ./pen { Pen, add_circle, path_of }
import ./sight { Sight }

const limestone = "#18151b"

pub type Stone {
  face: Path2D,
  ribs: Path2D,
  openings: Path2D,
  lobes: Path2D,
  leaves: Path2D,
  pearls: Path2D,
}

pub fn Stone.new() -> Stone {
  stone = Stone {
    face: Path2D(),
    ribs: Path2D(),
    openings: Path2D(),
    lobes: Path2D(),
    leaves: Path2D(),
    pearls: Path2D(),
  }

  add_circle(stone.face, origin, rose_radius)
  add_circle(stone.ribs, origin, rose_radius)
  add_circle(stone.ribs, origin, rim_radius)
  add_circle(stone.openings, origin, hub_radius)
  for light in lights {
    stone.openings.add_path(path_of(light.tier.form.outline().turned(light.angle)))
  }

  for petal in 0..10 {
    stone.add_arch(angle_of_petal(petal))
    for foil in foils { stone.add_foil(foil, foil.angle(petal)) }
  }

  stone
}

// The great pointed arch that gathers one judge's ten lights.
fn Stone.add_arch(self, angle: F64) {
  for side in [-1.0, 1.0] {
    edge = angle + side * petal_angle / 2.0
    (foot, shoulder) = (polar(hub_radius, edge), polar(0.86, edge))
    (bend, tip) = (Point(1.07, side * 0.22).turned(angle), polar(rim_radius, angle))
    @ribs.move_to(foot.x, foot.y)
    @ribs.line_to(shoulder.x, shoulder.y)
    @ribs.quadratic_curve_to(bend.x, bend.y, tip.x, tip.y)
  }
}

fn Stone.add_foil(self, foil: Foil, angle: F64) {
  center = polar(foil.distance, angle)
  step = tau / F64(foil.lobes)

  // Lobes of this size just touch each other, and the edge of the opening.
  lobe = foil.radius / (1.0 + 1.0 / (step / 2.0).sin())
  add_circle(@openings, center, foil.radius)
  add_circle(@leaves, center, foil.radius - lobe)
  add_circle(@pearls, center, foil.radius * 0.18)
  for index in 0..foil.lobes {
    offset = polar(foil.radius - lobe, angle + pi + F64(index) * step)
    add_circle(@lobes, Point(center.x + offset.x, center.y + offset.y), lobe)
  }
}

fn outline(pen: Pen, path: Path2D, width: F64, color: Str) {
  pen.line_width = width
  pen.stroke_style = color
  pen.stroke(path)
}

fn glaze(pen: Pen, path: Path2D, color: Str) {
  pen.fill_style = color
  pen.fill(path)
  outline(pen, path, 0.002, lead)
}

pub fn Stone.paint(self, pen: Pen, sight: Sight) {
  sight.aim(pen)
  pen.line_join = :round
  glaze(pen, @face, limestone)

  // Narrower and lighter strokes, one on another, give the moldings their roundness.
  outline(pen, @ribs, 0.022, "#0b090d")
  outline(pen, @openings, 0.019, "#0b090d")
  outline(pen, @openings, 0.013, "#383133")
  outline(pen, @openings, 0.006, "#1d191e")
  outline(pen, @ribs, 0.011, "#383133")
  outline(pen, @ribs, 0.004, "#5c504b")

  glaze(pen, @openings, lead)
  glaze(pen, @leaves, "#1c6b4c")
  glaze(pen, @lobes, "#83122b")
  glaze(pen, @pearls, "#b9c6cf")
  if not sight.filter.picks.is_empty() { glaze(pen, @openings, veil) }
  for judge in Judge.all {
    inscribe(pen, judge.label.upper_ascii(), angle_of_petal(Int(judge)))
  }
}

// Letters on the lower half of the rim are turned over, so that they can be read.
fn inscribe(pen: Pen, name: Str, angle: F64) {
  // Browsers draw very small fonts badly, so the lettering is laid out a thousand times as large.
  magnified = 1000.0
  radius = magnified * (rim_radius + rose_radius) / 2.0
  way = if angle.sin() > 0.0 { -1.0 } else { 1.0 }
  pen.save()
  pen.scale(1.0 / magnified, 1.0 / magnified)
  pen.font = "38px Palatino, Georgia, 'Liberation Serif', serif"
  pen.fill_style = "#b3a38c"
  pen.text_align = :center
  pen.text_baseline = :middle

  var letters = List<(Text, F64)>()
  for letter in name.chars {
    letters.push(("{letter}", way * (pen.measure_text("{letter}").width + 10.0) / radius))
  }

  pen.rotate(angle + way * pi / 2.0 - letters.sum(((_, turn)) => turn) / 2.0)
  for (letter, turn) in letters {
    pen.rotate(turn / 2.0)
    pen.fill_text(letter, 0, 2.0 - way * radius)
    pen.rotate(turn / 2.0)
  }

  pen.restore()
}
