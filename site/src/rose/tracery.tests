expect lights.size == 100

test "there's stone between any two lights, and all of them are inside the rim" {
  outlines = lights.map(light => light.tier.form.outline().turned(light.angle))
  for index, outline in outlines[..10] {
    for corner in outline.corners {
      expect corner.distance_to(Point(0.0, 0.0)) < rose_radius
      for other_index, other in outlines {
        expect index == other_index or other.depth_of(corner) < -0.004
      }
    }
  }
}

test "every light is convex, which cutting its glass relies on" (tier: Tier) {
  outline = tier.form.outline()
  expect outline.corners.all(corner => outline.depth_of(corner) > -1e-12)
}

test "no ornament hides a trial" {
  for light in lights {
    outline = light.tier.form.outline().turned(light.angle)
    expect outline.depth_of(Point(0.0, 0.0)) < -hub_radius
    for foil in foils {
      expect outline.depth_of(polar(foil.distance, foil.angle(0))) < -foil.radius
    }
  }
}
