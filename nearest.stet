// Finds the point of an outline that's nearest to a given one, by straight-line distance.

import big { Integer }
import ./fraction { Fraction }
import ./point { Edge, Point }
import ./shape { Shape }
import ./triple { Triple }

// A distance, whose square is `above / below`. The distance itself is seldom a fraction.
internal data Distance { above: Integer, below: Integer }

internal fn Distance.new(length: Fraction) -> Distance {
  Distance {
    above: length.numerator.mul(length.numerator),
    below: length.denominator.mul(length.denominator),
  }
}

internal fn Distance.is_less(self, other: Distance) -> Bool {
  @above.mul(other.below).compare(other.above.mul(@below)) < 0
}

// A point of an edge, and its distance from the given one. It's scaled like a Point, but isn't
// reduced, since that's slow and most spots are thrown away.
internal data Spot { scaled: Triple, is_corner: Bool, distance: Distance }

internal fn Spot.point(self) -> Point {
  Point(Fraction.ratio(@scaled.x, @scaled.z), Fraction.ratio(@scaled.y, @scaled.z))
}

// Of equally near points, this returns the one on the lowest-numbered edge.
internal fn on_outline(shape: Shape, point: Point) -> Spot {
  var best = on_edge(shape.edges[0], point)
  for position in 1..shape.edges.size {
    spot = on_edge(shape.edges[position], point)
    if spot.distance.is_less(best.distance) { best = spot }
  }

  best
}

fn on_edge(edge: Edge, point: Point) -> Spot {
  // These say how far the point is past the edge's start, and short of its end.
  along = edge.from.direction_to(edge.to)
  past = edge.from.direction_to(point).dot(along)
  if past.sign() <= 0 { return spot_at(edge.from.scaled, true, point) }
  short = point.direction_to(edge.to).dot(along)
  if short.sign() <= 0 { return spot_at(edge.to.scaled, true, point) }

  spot_at(edge.from.scaled.times(short).plus(edge.to.scaled.times(past)), false, point)
}

fn spot_at(scaled: Triple, is_corner: Bool, point: Point) -> Spot {
  step = scaled.times(point.scaled.z).plus(point.scaled.times(scaled.z).neg())
  unit = scaled.z.mul(point.scaled.z)
  Spot { scaled, is_corner, distance: Distance { above: step.dot(step), below: unit.mul(unit) } }
}
