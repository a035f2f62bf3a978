// Finds the point of an outline that's nearest to a given one, by straight-line distance.

part proofs/nearest

import big { Integer }
import ./fraction { Fraction }
import ./meaning
import ./outline
import ./plane { Length }
import ./point { Edge, Point }
import ./shape { Shape }
import ./triple { Triple, Vector }

// A distance, whose square is `above / below`. The distance itself is seldom a fraction.
internal data Distance { above: Integer, below: Integer }

internal fn Distance.new(length: Fraction) -> Distance {
  claim result.value() == plane.length(length.top(), length.bottom())

  Distance {
    above: length.numerator.mul(length.numerator),
    below: length.denominator.mul(length.denominator),
  }
}

internal fn Distance.is_less(self, other: Distance) -> Bool {
  claim result == (plane.compare(@value(), other.value()) < 0)

  @above.mul(other.below).compare(other.above.mul(@below)) < 0
}

// A point of an edge, and its distance from the given one. It's scaled like a Point, but isn't
// reduced, since that's slow and most spots are thrown away.
internal data Spot { scaled: Triple, is_corner: Bool, distance: Distance }

internal fn Spot.point(self) -> Point {
  proved require @scaled.z.value() > 0
  claim plane.order(@scaled.value(), result.value()) == 0

  Point(Fraction.ratio(@scaled.x, @scaled.z), Fraction.ratio(@scaled.y, @scaled.z))
}

// Of equally near points, this returns the one on the lowest-numbered edge.
internal fn on_outline(shape: Shape, point: Point) -> Spot {
  spec at = result.scaled.value()
  claim at.z > 0 and meaning.is_nearest(shape, point, at)
  claim result.distance.value() == plane.distance(point.value(), at)
  claim if result.is_corner {
    any corner in shape.corners { corner.value() == at }
  } else {
    is_inside_an_edge(shape, at)
  }

  proof outline.are_apart(shape.corners, 0, 0)
  var best = on_edge(shape.edges[0], point)
  spec var edge = 0
  for position in 1..shape.edges.size {
    invariant 0 <= edge < position and best.is_nearest_on(shape.edges[edge], point)
    invariant leads(shape, point, edge, best.scaled.value(), position)

    spot = on_edge(shape.edges[position], point)
    proof nearer_leads(shape, point, edge, best.scaled.value(), position, spot.scaled.value())
    if spot.distance.is_less(best.distance) {
      best = spot
      spec edge = position
    }
  }

  best
}

fn on_edge(edge: Edge, point: Point) -> Spot {
  claim result.is_nearest_on(edge, point)

  proof plane.nearest_by_signs(edge.from.value(), edge.to.value(), point.value())

  // These say how far the point is past the edge's start, and short of its end.
  along = edge.from.direction_to(edge.to)
  past = edge.from.direction_to(point).dot(along)
  if past.sign() <= 0 { return spot_at(edge.from.scaled, true, point) }
  short = point.direction_to(edge.to).dot(along)
  if short.sign() <= 0 { return spot_at(edge.to.scaled, true, point) }

  spot_at(edge.from.scaled.times(short).plus(edge.to.scaled.times(past)), false, point)
}

fn spot_at(scaled: Triple, is_corner: Bool, point: Point) -> Spot {
  claim result.scaled == scaled and result.is_corner == is_corner
  claim result.distance.value() == plane.distance(point.value(), scaled.value())

  step = scaled.times(point.scaled.z).plus(point.scaled.times(scaled.z).neg())
  unit = scaled.z.mul(point.scaled.z)
  Spot { scaled, is_corner, distance: Distance { above: step.dot(step), below: unit.mul(unit) } }
}

internal spec fn Distance.value(self) -> Length {
  Length { above: @above.value(), below: @below.value() }
}

internal spec fn Spot.is_nearest_on(self, edge: Edge, point: Point) -> Bool {
  (at, from, to) = (@scaled.value(), edge.from.value(), edge.to.value())
  plane.is_nearest_on(at, from, to, point.value())
    and @distance.value() == plane.distance(point.value(), at)
    and if @is_corner { at == from or at == to } else { plane.is_between(at, from, to) }
}

internal spec fn is_inside_an_edge(shape: Shape, spot: Vector) -> Bool {
  any edge in shape.edges { plane.is_between(spot, edge.from.value(), edge.to.value()) }
}
