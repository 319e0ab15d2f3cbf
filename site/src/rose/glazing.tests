import ../court/filter { Pick }
import ../court/trial { trial_count }

const rose = Glazing()

test "a light's thousand shards cover it exactly" {
  for tier in Tier.all {
    expect rose.shards(tier).size == 1000
    covered = rose.shards(tier).sum(shard => shard.outline.area())
    expect covered.is_near(tier.form.outline().area(), 1e-10)
  }
}

test "every trial has a shard of its own, which is found again by pointing at it" {
  set_time_limit(120s)
  for number in 0..trial_count {
    trial = Trial.numbered(number)
    expect rose.trial_at(rose.shard_of(trial).room.center) == trial
  }
}

test "a shard is found right up to its corners" (trial: Trial) {
  shard = rose.shard_of(trial)
  for corner in shard.outline.corners {
    expect rose.trial_at(corner.toward(shard.room.center, 0.01)) == trial
  }
}

test "no shard is too thin for its scene" {
  for tier in Tier.all {
    for shard in rose.shards(tier) { expect shard.room.radius > 0.3 * shard.outline.area().sqrt() }
  }
}

test "the hub, the mullions and the wall hold no trials" {
  expect rose.trial_at(Point(0.0, 0.0)) is none
  expect rose.trial_at(Point(0.0, -0.5)) is none
  expect rose.trial_at(Point(2.0, 0.0)) is none
}

test "a shard is in view if even one of its corners is" {
  for tier in Tier.all {
    for shard in rose.shards(tier) {
      expect shard.outline.corners.all(
        corner => corner.distance_to(shard.room.center) < widest_reach
      )
    }
  }

  shard = rose.shard_of(Trial.numbered(92_417))
  corner = shard.outline.corners[0]
  speck = Bounds { left: corner.x, top: corner.y, right: corner.x, bottom: corner.y }
  expect rose.in_view(92, speck).has(Trial.numbered(92_417))
  expect rose.in_view(92, speck).size < 12
}

test "from the hub, the nearest glass is in the first petal's inner light" {
  expect rose.trial_near(Point(0.0, 0.0)).number() < 1000
  expect rose.trial_near(Point(0.0, 0.25)) == rose.trial_at(Point(0.0, 0.25))
}

test "a near miss opens the lit vein, and a wide one opens the dim shard that was hit" {
  asleep = Filter { picks: [Pick { factor: :antic, choice: 4 }] }
  digging = Trial.numbered(92_355)
  point = rose.shard_of(digging).room.center
  expect rose.aimed_at(point, 0.03, asleep).antic is :sleeps
  expect rose.aimed_at(point, 0.0005, asleep) == digging
  expect rose.aimed_at(point, 0.03, Filter {}) == digging
}
