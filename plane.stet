// The plane, as claims see it. None of this is compiled.
//
// A Vector whose z is positive stands for the point (x / z, y / z). Its numbers have no limit, so
// "any point: Vector" covers every point that fractions can express.

part proofs/distance, proofs/plane

import ./triple { Vector }

// The step from one point to another, times both of their denominators.
internal spec fn step(from: Vector, to: Vector) -> Vector {
  Vector { x: to.x * from.z - from.x * to.z, y: to.y * from.z - from.y * to.z, z: 0 }
}

// Whether the two ends are in exactly opposite directions from the point.
internal spec fn is_between(point: Vector, from: Vector, to: Vector) -> Bool {
  opaque
  step(point, from).cross(step(point, to)).z == 0 and step(point, from).dot(step(point, to)) < 0
}

// 1 if the step goes to the right or straight up, -1 if it goes the other way, and 0 if it's zero.
internal spec fn heading(step: Vector) -> Int {
  if step.x != 0 { step.x.sign() } else { step.y.sign() }
}

// Compares points from left to right, and then from bottom to top. It's 1 if `a` comes first, -1 if
// `b` does, and 0 if they're in the same place.
internal spec fn order(a: Vector, b: Vector) -> Int {
  opaque

  claim -1 <= result <= 1

  heading(step(a, b))
}

// 1 if the point is to the left of the line from `from` to `to`, -1 if it's to the right, or
// else 0.
internal spec fn side(from: Vector, to: Vector, point: Vector) -> Int {
  opaque

  claim -1 <= result <= 1

  from.cross(to).dot(point).sign()
}

// Whether the segment from a to b and the one from c to d share a point that's inside one of them.
internal spec fn segments_meet(a: Vector, b: Vector, c: Vector, d: Vector) -> Bool {
  opaque
  is_between(a, c, d)
    or is_between(b, c, d)
    or is_between(c, a, b)
    or is_between(d, a, b)
    or any point: Vector {
      point.z > 0 and is_between(point, a, b) and is_between(point, c, d)
    }
}

// Whether the point is on the segment, counting its ends.
internal spec fn is_on(point: Vector, from: Vector, to: Vector) -> Bool {
  point.z > 0 and (is_between(point, from, to) or order(point, from) == 0 or order(point, to) == 0)
}

// A length, whose square is `above / below`.
internal spec data Length { above: Int, below: Int }

internal spec fn length(above: Int, below: Int) -> Length {
  Length { above: above * above, below: below * below }
}

// The straight-line distance between two points.
internal spec fn distance(from: Vector, to: Vector) -> Length {
  opaque

  claim if from.z > 0 and to.z > 0 { result.below > 0 }

  unit = from.z * to.z
  Length { above: step(from, to).dot(step(from, to)), below: unit * unit }
}

// -1, 0 or 1, as the first length is less than, equal to or greater than the second.
internal spec fn compare(a: Length, b: Length) -> Int {
  opaque

  claim -1 <= result <= 1

  (a.above * b.below - b.above * a.below).sign()
}

// Whether the spot is on the segment, and every other place on it is farther from the point.
internal spec fn is_nearest_on(spot: Vector, from: Vector, to: Vector, point: Vector) -> Bool {
  opaque

  claim not result or is_on(spot, from, to)

  is_on(spot, from, to) and every other: Vector {
    if is_on(other, from, to) {
      order(spot, other) == 0 or compare(distance(point, spot), distance(point, other)) < 0
    }
  }
}
