const oblong = Polygon {
  corners: [Point(0.0, 0.0), Point(4.0, 0.0), Point(4.0, 2.0), Point(0.0, 2.0)],
}

expect oblong.area() == 8.0
expect oblong.centroid() == Point(2.0, 1.0)
expect oblong.depth_of(Point(3.5, 1.0)) == 0.5
expect oblong.depth_of(Point(5.0, 1.0)) == -1.0

expect oblong.nearer_to(Point(0.0, 1.0), Point(2.0, 1.0)).bounds()
  == Bounds { left: 0.0, top: 0.0, right: 1.0, bottom: 2.0 }
