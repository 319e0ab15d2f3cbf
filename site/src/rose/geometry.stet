// Points, and the convex polygons that lights and shards are made of.

pub data Point { x: F64, y: F64 }

pub fn Point.new(x: F64, y: F64) -> Point { Point { x, y } }

pub const origin = Point(0.0, 0.0)

pub fn polar(radius: F64, angle: F64) -> Point { Point(radius * angle.cos(), radius * angle.sin()) }

pub fn Point.distance_to(self, other: Point) -> F64 {
  (across, down) = (@x - other.x, @y - other.y)
  (across * across + down * down).sqrt()
}

pub fn Point.toward(self, other: Point, share: F64) -> Point {
  Point(@x + (other.x - @x) * share, @y + (other.y - @y) * share)
}

// Turns the point clockwise about the origin, as a canvas does.
pub fn Point.turned(self, angle: F64) -> Point {
  (sine, cosine) = (angle.sin(), angle.cos())
  Point(@x * cosine - @y * sine, @x * sine + @y * cosine)
}

pub data Circle { center: Point, radius: F64 }

pub data Bounds { left: F64, top: F64, right: F64, bottom: F64 }

pub fn Bounds.overlaps(self, other: Bounds) -> Bool {
  @left < other.right and other.left < @right and @top < other.bottom and other.top < @bottom
}

pub fn Bounds.grown(self, margin: F64) -> Bounds {
  Bounds {
    left: @left - margin,
    top: @top - margin,
    right: @right + margin,
    bottom: @bottom + margin,
  }
}

pub fn Bounds.contains(self, point: Point) -> Bool {
  @left <= point.x <= @right and @top <= point.y <= @bottom
}

// The corners go clockwise on the screen.
pub data Polygon { corners: List<Point> }

fn Polygon.corner_after(self, at: Int) -> Point { @corners[(at + 1) % @corners.size] }

// Twice the area of a triangle, which is negative if its corners go counterclockwise.
fn cross(a: Point, b: Point, c: Point) -> F64 {
  (b.x - a.x) * (c.y - a.y) - (b.y - a.y) * (c.x - a.x)
}

pub fn Polygon.area(self) -> F64 {
  var total = 0.0
  for at, corner in @corners { total += cross(@corners[0], corner, @corner_after(at)) }
  total / 2.0
}

pub fn Polygon.centroid(self) -> Point {
  first = @corners[0]
  var x = 0.0, y = 0.0
  for at, corner in @corners {
    next = @corner_after(at)
    weight = cross(first, corner, next)
    x += (first.x + corner.x + next.x) * weight
    y += (first.y + corner.y + next.y) * weight
  }

  total_weight = 6.0 * @area()
  Point(x / total_weight, y / total_weight)
}

// How far inside the polygon a point is. It's negative for a point outside.
pub fn Polygon.depth_of(self, point: Point) -> F64 {
  var depth = F64.infinity()
  for at, corner in @corners {
    next = @corner_after(at)
    depth = min(depth, cross(corner, next, point) / corner.distance_to(next))
  }

  depth
}

pub fn Polygon.turned(self, angle: F64) -> Polygon {
  Polygon { corners: @corners.map(corner => corner.turned(angle)) }
}

pub fn Polygon.bounds(self) -> Bounds {
  far = F64.infinity()
  var box = Bounds { left: far, top: far, right: -far, bottom: -far }
  for corner in @corners {
    box.left = min(box.left, corner.x)
    box.top = min(box.top, corner.y)
    box.right = max(box.right, corner.x)
    box.bottom = max(box.bottom, corner.y)
  }

  box
}

// The part of the polygon that's nearer to `own` than to `rival`.
pub fn Polygon.nearer_to(self, own: Point, rival: Point) -> Polygon {
  var corners = List<Point>()
  for at, corner in @corners {
    next = @corner_after(at)
    (here, there) = (lean(corner, own, rival), lean(next, own, rival))
    if here <= 0.0 { corners.push(corner) }
    if here * there < 0.0 { corners.push(corner.toward(next, here / (here - there))) }
  }

  Polygon { corners }
}

// This is positive on the rival's side of the line between the two, and grows evenly from there.
fn lean(point: Point, own: Point, rival: Point) -> F64 {
  (2.0 * point.x - own.x - rival.x) * (rival.x - own.x)
    + (2.0 * point.y - own.y - rival.y) * (rival.y - own.y)
}
