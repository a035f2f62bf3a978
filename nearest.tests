import ./tests/helpers/jigs { polygon }

fn slope() -> Edge { Edge(Point.whole(8, 0), Point.whole(0, 6)) }

fn Distance.equals(self, length: Fraction) -> Bool {
  not @is_less(Distance(length)) and not Distance(length).is_less(self)
}

test "a point beside an edge is nearest to where it would meet it at right angles" {
  spot = on_edge(slope(), each(Point.whole(7, 7), Point.whole(1, -1)))
  expect spot.point() == Point.whole(4, 3) and not spot.is_corner
  expect spot.distance.equals(Fraction(5))
}

test "a point that's level with an end of an edge, or beyond it, is nearest to that end" {
  (measured, end) =
    each(((11, 4), (8, 0)), ((12, -3), (8, 0)), ((3, 10), (0, 6)), ((-5, 6), (0, 6)))
  spot = on_edge(slope(), Point.whole(measured.0, measured.1))
  expect spot.point() == Point.whole(end.0, end.1) and spot.is_corner
  expect spot.distance.equals(Fraction(5))
}

test "the middle of a square is nearest to its first edge, whichever that is" {
  corners: List<(Int, Int)> = [(0, 0), (2, 0), (2, 2), (0, 2)]
  first = each(0..4)
  square = polygon(corners[first..] + corners[..first])
  expect on_outline(square, Point.whole(1, 1)).point() == square.point_on_edge(0, Fraction(1, 2))
}

test "a corner that juts toward a point is nearer than the edges around it" {
  spot = on_outline(polygon([(0, 0), (9, 0), (9, 5), (5, 5), (5, 9), (0, 9)]), Point.whole(4, 4))
  expect spot.point() == Point.whole(5, 5) and spot.is_corner
}
