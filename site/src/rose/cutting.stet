// Cuts a light into exactly a thousand shards. A thousand seeds are scattered over it, and each
// shard is the glass that's nearer to its own seed than to any other.
import random
import ./geometry { Circle, Point, Polygon }
import ./tracery { Form }

pub const shards_per_light = 1000

// More rounds would make a honeycomb, and fewer would leave slivers too thin to hold a scene.
const evening_rounds = 7

// `room` is the circle inside the shard where its scene goes.
pub data Shard { seed: Point, outline: Polygon, room: Circle }

// The glass that shows, once the lead has covered its edges.
pub fn Shard.inside_lead(self) -> Polygon {
  Polygon { corners: @outline.corners.map(corner => corner.toward(@room.center, 0.055)) }
}

// Returns the seeds in the order of their trials.
pub fn sow(form: Form) -> List<Point> {
  outline = form.outline()
  var seeds = scatter(outline)
  for _ in 0..evening_rounds { seeds = cut(outline, seeds).map(shard => shard.room.center) }

  // Rounding keeps the page small, since these are worked out when it's built.
  in_veins(form, seeds.map(seed => Point(seed.x.round_to(5), seed.y.round_to(5))))
}

// Steps by these two fractions cover a square evenly, and a little noise hides their pattern.
fn scatter(outline: Polygon) -> List<Point> {
  box = outline.bounds()
  side = max(box.right - box.left, box.bottom - box.top)
  noise = spacing_in(outline, shards_per_light)
  var rng = random.new(1386), seeds = List<Point>(), step = 0.0
  while seeds.size < shards_per_light {
    step += 1.0
    x = box.left + side * (step * 0.7548776662).floor_mod(1.0) + noise * (rng.float() - 0.5)
    y = box.top + side * (step * 0.569840291).floor_mod(1.0) + noise * (rng.float() - 0.5)
    if outline.depth_of(Point(x, y)) > 0.0 { seeds.push(Point(x, y)) }
  }

  seeds
}

// Each hundred seeds make a vein along the grain, for one antic. Each ten of those make a band of
// the vein, for one weather. So trials that are alike lie together, and their causes show.
fn in_veins(form: Form, seeds: [Point]) -> List<Point> {
  var ordered = List<Point>()
  for vein in seeds.sorted_by(seed => form.across(seed)).chunks(100) {
    ordered.extend(vein.sorted_by(seed => form.along(seed)))
  }

  ordered
}

fn spacing_in(outline: Polygon, count: Int) -> F64 { (outline.area() / F64(count)).sqrt() }

pub fn cut(outline: Polygon, seeds: [Point]) -> List<Shard> {
  // The seeds are even enough that two which are further apart than this never share an edge.
  reach = 3.0 * spacing_in(outline, seeds.size)
  by_x = seeds.sorted_by(seed => seed.x)
  seeds.map(seed => {
    first = by_x.partition_point(other => other.x < seed.x - reach)
    end = by_x.partition_point(other => other.x < seed.x + reach)
    var glass = copy outline
    for rival in by_x[first..end] {
      if 0.0 < seed.distance_to(rival) < reach { glass = glass.nearer_to(seed, rival) }
    }

    center = glass.centroid()
    Shard { seed, room: Circle { center, radius: glass.depth_of(center) }, outline: glass }
  })
}
