// Points in the plane, and the edges between them.

part proofs/point

import big { Integer }
import ./fraction { Fraction }
import ./plane
import ./triple { Triple, Vector }

// A point with exact coordinates. They're kept over one denominator, which is `scaled.z`.
pub type Point { internal readonly scaled: Triple }
  claim @scaled.z.value() > 0

pub Point is Equal

pub Point is Shown {
  fn text(self) -> Text { "({@x()}, {@y()})" }
}

pub fn Point.new(x: Fraction, y: Fraction) -> Point {
  claim x.is_ratio(result.value().x, result.value().z)
  claim y.is_ratio(result.value().y, result.value().z)

  scaled = Triple {
    x: x.numerator.mul(y.denominator),
    y: y.numerator.mul(x.denominator),
    z: x.denominator.mul(y.denominator),
  }

  Point { scaled }
}

// Returns a point whose coordinates are whole numbers.
pub fn Point.whole(x: Int, y: Int) -> Point {
  claim result.value().x == x * result.value().z and result.value().y == y * result.value().z

  Point(Fraction(x), Fraction(y))
}

pub fn Point.x(self) -> Fraction {
  claim result.is_ratio(@value().x, @value().z)

  Fraction.ratio(@scaled.x, @scaled.z)
}

pub fn Point.y(self) -> Fraction {
  claim result.is_ratio(@value().y, @value().z)

  Fraction.ratio(@scaled.y, @scaled.z)
}

// Returns the point that's `share` of the way from this one to the other.
internal fn Point.part_way_to(self, other: Point, share: Fraction) -> Point {
  claim result.is_part_way(self, other, share)

  x = part_way(@x(), other.x(), share)
  y = part_way(@y(), other.y(), share)
  point = Point(x, y)
  proof {
    (from, to, at) = (@value(), other.value(), point.value())
    mix_is_part_way(
      Coordinate { fraction: x, above: at.x, below: at.z },
      Coordinate { fraction: @x(), above: from.x, below: from.z },
      Coordinate { fraction: other.x(), above: to.x, below: to.z },
      share,
    )
    mix_is_part_way(
      Coordinate { fraction: y, above: at.y, below: at.z },
      Coordinate { fraction: @y(), above: from.y, below: from.z },
      Coordinate { fraction: other.y(), above: to.y, below: to.z },
      share,
    )
  }

  point
}

fn part_way(from: Fraction, to: Fraction, share: Fraction) -> Fraction {
  claim is_mix(result, from, to, share)

  gap = to.sub(from)
  stride = gap.mul(share)
  proof {
    above = to.top() * from.bottom() - from.top() * to.bottom()
    below = to.bottom() * from.bottom()
    unit = below * share.bottom()
    fraction.ratios_add(
      from,
      from.top() * to.bottom() * share.bottom(),
      stride,
      above * share.top(),
      unit,
    )
  }

  from.add(stride)
}

// Orders points from left to right, and then from bottom to top.
internal fn Point.is_before(self, other: Point) -> Bool {
  claim result == (plane.order(@value(), other.value()) > 0)

  (a, b) = (@scaled, other.scaled)
  across = a.x.mul(b.z).compare(b.x.mul(a.z))
  if across != 0 { across < 0 } else { a.y.mul(b.z).compare(b.y.mul(a.z)) < 0 }
}

// Returns a positive multiple of the step to the other point. Its z is 0.
internal fn Point.direction_to(self, other: Point) -> Triple {
  claim result.value() == @step_to(other)

  other.scaled.times(@scaled.z).plus(@scaled.times(other.scaled.z).neg())
}

// A force at this point, with its torque. It's scaled up by the point's denominator, so that the
// torque is whole.
internal fn Point.exerting(self, x: Integer, y: Integer) -> Triple {
  Triple { x: x.mul(@scaled.z), y: y.mul(@scaled.z), z: @scaled.x.mul(y).sub(@scaled.y.mul(x)) }
}

// A point is on the edge's line if its dot product with `line` is 0, and to the left if that's
// positive. So the x and y of `line` point to the left, at right angles to the edge.
internal type Edge { pub readonly from: Point, pub readonly to: Point, pub readonly line: Triple }
  claim @line.value() == @from.value().cross(@to.value())

internal fn Edge.new(from: Point, to: Point) -> Edge {
  claim result.from == from and result.to == to

  Edge { from, to, line: from.scaled.cross(to.scaled) }
}

// Returns 1 if the point is to the left of the edge's line, -1 if it's to the right, or else 0.
internal fn Edge.side(self, point: Point) -> Int {
  claim result == plane.side(@from.value(), @to.value(), point.value())

  @line.side(point.scaled)
}

// Whether the point is on the edge, and isn't one of its ends.
internal fn Edge.has_inside(self, point: Point) -> Bool {
  claim result == point.is_between(@from, @to)

  prove point.step_to(@from).cross(point.step_to(@to)).z
    == point.value().z * @line.value().dot(point.value())

  @side(point) == 0 and point.direction_to(@from).side(point.direction_to(@to)) < 0
}

// Whether the edges share a point that's inside one of them. It misses two edges that have the same
// two ends, which an outline with no repeated corner can't have.
internal fn Edge.meets(self, other: Edge) -> Bool {
  spec a = @from.value()
  spec b = @to.value()
  spec c = other.from.value()
  spec d = other.to.value()
  claim if result { plane.segments_meet(a, b, c, d) }
  claim if plane.segments_meet(a, b, c, d) { result or plane.have_same_ends(a, b, c, d) }

  proof plane.meeting_by_signs(a, b, c, d)
  (@separates_ends(other) and other.separates_ends(self))
    or @has_inside(other.from)
    or @has_inside(other.to)
    or other.has_inside(@from)
    or other.has_inside(@to)
}

fn Edge.separates_ends(self, other: Edge) -> Bool { @side(other.from) * @side(other.to) < 0 }

// The point's coordinates are x / z and y / z.
internal spec fn Point.value(self) -> Vector { @scaled.value() }

internal spec fn Point.step_to(self, other: Point) -> Vector { plane.step(@value(), other.value()) }

internal spec fn Point.is_between(self, from: Point, to: Point) -> Bool {
  plane.is_between(@value(), from.value(), to.value())
}

// Whether the step from `from` to this point is `share` times the step from `from` to `to`.
internal spec fn Point.is_part_way(self, from: Point, to: Point, share: Fraction) -> Bool {
  from.step_to(self).times(to.value().z * share.bottom())
    == from.step_to(to).times(@value().z * share.top())
}
