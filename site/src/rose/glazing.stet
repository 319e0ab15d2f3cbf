// Where each trial's shard is in the window, and which trial is at each place.
import ../court/trial { Trial }
import ./cutting { Shard, cut, shards_per_light, sow }
import ./geometry { Circle, Point }
import ./tracery { Tier, lights }

const seeds = Tier.all.map(tier => sow(tier.form))

// All the lights of one tier are cut alike, so only five thousand shapes are kept.
pub type Glazing { tiers: List<List<Shard>> }

pub fn Glazing.new() -> Glazing {
  Glazing { tiers: Tier.all.map(tier => cut(tier.form.outline(), seeds[Int(tier)])) }
}

// These lie along the x axis, and have yet to be turned by their light's angle.
pub fn Glazing.shards(self, tier: Tier) -> [Shard] { @tiers[Int(tier)] }

pub fn trial_in(light_index: Int, shard_index: Int) -> Trial {
  Trial.numbered(light_index * shards_per_light + shard_index)
}

pub fn Glazing.shard_of(self, trial: Trial) -> Shard {
  light = lights[trial.number() / shards_per_light]
  shard = @shards(light.tier)[trial.number() % shards_per_light]
  Shard {
    seed: shard.seed.turned(light.angle),
    outline: shard.outline.turned(light.angle),
    room: Circle { ..shard.room, center: shard.room.center.turned(light.angle) },
  }
}

// Returns none for stone, and for anywhere outside the window.
pub fn Glazing.trial_at(self, point: Point) -> Trial? {
  for index, light in lights {
    if not light.bounds.contains(point) { continue }
    local = point.turned(-light.angle)
    if light.tier.form.outline().depth_of(local) >= 0.0 {
      return trial_in(index, nearest_to(local, @shards(light.tier)))
    }
  }

  none
}

fn nearest_to(point: Point, shards: [Shard]) -> Int {
  var nearest = 0
  for index, shard in shards {
    if shard.seed.distance_to(point) < shards[nearest].seed.distance_to(point) { nearest = index }
  }

  nearest
}
