// Where each trial's shard is in the window, and which trial is at each place.
import ../court/filter { Filter }
import ../court/trial { Trial }
import ./cutting { Shard, cut, shards_per_light, sow }
import ./geometry { Bounds, Circle, Point }
import ./tracery { Tier, lights }

const seeds = Tier.all.map(tier => sow(tier.form))

// All the lights of one tier are cut alike, so only five thousand shapes are kept.
pub type Glazing { tiers: List<List<Shard>> }

pub fn Glazing.new() -> Glazing {
  Glazing { tiers: Tier.all.map(tier => cut(tier.form.outline(), seeds[Int(tier)])) }
}

// These lie along the x axis, and have yet to be turned by their light's angle.
pub fn Glazing.shards(self, tier: Tier) -> [Shard] { @tiers[Int(tier)] }

pub fn trial_in(light_index: Int, shard_index: Int) -> Trial {
  Trial.numbered(light_index * shards_per_light + shard_index)
}

pub fn Glazing.shard_of(self, trial: Trial) -> Shard {
  light = lights[trial.number() / shards_per_light]
  shard = @shards(light.tier)[trial.number() % shards_per_light]
  Shard {
    seed: shard.seed.turned(light.angle),
    outline: shard.outline.turned(light.angle),
    room: Circle { ..shard.room, center: shard.room.center.turned(light.angle) },
  }
}

// Returns the trial at a point, or one close by if there's only stone there.
pub fn Glazing.trial_near(self, point: Point) -> Trial {
  depths = lights.map(light => light.tier.form.outline().depth_of(point.turned(-light.angle)))
  var index = 0
  for other, depth in depths {
    if depth > depths[index] + 1e-9 { index = other }
  }

  light = lights[index]
  trial_in(index, nearest_to(point.turned(-light.angle), @shards(light.tier)))
}

// Returns none for stone, and for anywhere outside the window.
pub fn Glazing.trial_at(self, point: Point) -> Trial? {
  for index, light in lights {
    if not light.bounds.contains(point) { continue }
    local = point.turned(-light.angle)
    if light.tier.form.outline().depth_of(local) >= 0.0 {
      return trial_in(index, nearest_to(local, @shards(light.tier)))
    }
  }

  none
}

fn nearest_to(point: Point, shards: [Shard]) -> Int {
  var nearest = 0
  for index, shard in shards {
    if shard.seed.distance_to(point) < shards[nearest].seed.distance_to(point) { nearest = index }
  }

  nearest
}

// No corner of a shard is further than this from its center.
const widest_reach = 0.006

// The trials of one light whose shards may reach into the view.
pub fn Glazing.in_view(self, light_index: Int, view: Bounds) -> List<Trial> {
  light = lights[light_index]
  var found = List<Trial>()
  if not light.bounds.overlaps(view) { return found }
  near = view.grown(widest_reach)
  for index, shard in @shards(light.tier) {
    if near.contains(shard.room.center.turned(light.angle)) {
      found.push(trial_in(light_index, index))
    }
  }

  found
}

// A vein can be thinner than a pointer, so a lit shard within reach wins over a dim one that's hit.
pub fn Glazing.aimed_at(self, point: Point, reach: F64, filter: Filter) -> Trial {
  hit = @trial_near(point)
  if filter.allows(hit) { return hit }
  around = Bounds { left: point.x, top: point.y, right: point.x, bottom: point.y }.grown(reach)
  var lit = List<Trial>()
  for index in 0..lights.size {
    for trial in @in_view(index, around) {
      if filter.allows(trial) and @shard_of(trial).outline.depth_of(point) > -reach {
        lit.push(trial)
      }
    }
  }

  lit.min_by(trial => @shard_of(trial).seed.distance_to(point)) else hit
}
