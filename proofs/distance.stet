// What distances obey, and which point of a segment is nearest to a given one.

part of plane

// Comparing lengths has no cycles.
internal proof fn three_lengths(a: Length, b: Length, c: Length) {
  require a.below > 0, b.below > 0, c.below > 0
  claim compare(b, a) == -compare(a, b)
    and compare(c, b) == -compare(b, c)
    and compare(a, c) == -compare(c, a)
  claim can_cancel(compare(a, b), compare(b, c), compare(c, a))
}

proof fn signs_cancel(u: Int, a: Int, v: Int, b: Int, w: Int, c: Int) {
  require a > 0, b > 0, c > 0, u * a + v * b + w * c == 0
  claim can_cancel(u.sign(), v.sign(), w.sign())
}

proof fn square_is_positive(step: Vector) {
  claim step.dot(step) >= 0 and (step.dot(step) == 0) == step.is_zero()
}

// The law of cosines. If the way on from the spot doesn't turn back toward the point, it ends
// farther away, unless it goes nowhere.
proof fn onward_is_farther(point: Vector, spot: Vector, other: Vector) {
  require point.z > 0, spot.z > 0, other.z > 0
  require step(point, spot).dot(step(spot, other)) >= 0
  claim compare(distance(point, spot), distance(point, other))
    == if order(spot, other) == 0 { 0 } else { -1 }

  (out, onward, direct) = (step(point, spot), step(spot, other), step(point, other))
  sum_is_longer(out, onward, direct, point.z, spot.z, other.z)
}

spec fn length_of(step: Vector, a: Int, b: Int) -> Length {
  Length { above: step.dot(step), below: (a * b) * (a * b) }
}

proof fn sum_is_longer(out: Vector, onward: Vector, direct: Vector, a: Int, b: Int, c: Int) {
  require a > 0, b > 0, c > 0, out.dot(onward) >= 0
  require direct.times(b) == out.times(c).plus(onward.times(a))
  claim compare(length_of(out, a, b), length_of(direct, a, c))
    == if onward.is_zero() { 0 } else { -1 }

  square_is_positive(onward)
  squares_compare(out.dot(out), out.dot(onward), onward.dot(onward), direct.dot(direct), a, b, c)
}

proof fn squares_compare(out: Int, mixed: Int, onward: Int, direct: Int, a: Int, b: Int, c: Int) {
  require a > 0, b > 0, c > 0, mixed >= 0, onward >= 0, onward > 0 or mixed == 0
  require direct * b * b == out * c * c + 2 * mixed * a * c + onward * a * a
  claim compare(
    Length { above: out, below: (a * b) * (a * b) },
    Length { above: direct, below: (a * c) * (a * c) },
  ) == -onward.sign()
}

internal proof fn same_place_is_as_far(point: Vector, spot: Vector, twin: Vector) {
  require point.z > 0, spot.z > 0, twin.z > 0, order(spot, twin) == 0
  claim compare(distance(point, spot), distance(point, twin)) == 0

  onward_is_farther(point, spot, twin)
}

// Only a point in the same place is no distance away.
internal proof fn no_distance(point: Vector, spot: Vector) {
  require point.z > 0, spot.z > 0
  claim (distance(point, spot).above == 0) == (order(spot, point) == 0)
}

internal proof fn itself_is_nearest(point: Vector, other: Vector) {
  require point.z > 0, other.z > 0
  claim compare(distance(point, point), distance(point, other))
    == if order(point, other) == 0 { 0 } else { -1 }
}

// If neither end of a segment is behind the spot, as seen along a direction, none of it is.
proof fn all_is_ahead(direction: Vector, spot: Vector, from: Vector, to: Vector, other: Vector) {
  require from.z > 0, to.z > 0, is_on(other, from, to)
  require direction.dot(step(spot, from)) >= 0, direction.dot(step(spot, to)) >= 0
  claim direction.dot(step(spot, other)) >= 0

  (back, ahead) = (step(other, from), step(other, to))
  (start, end) = (direction.dot(step(spot, from)), direction.dot(step(spot, to)))
  here = direction.dot(step(spot, other))
  prove start * other.z == here * from.z + direction.dot(back) * spot.z
  prove end * other.z == here * to.z + direction.dot(ahead) * spot.z
  if is_between(other, from, to) {
    opposites_differ(direction, back, ahead)
  } else {
    prove back.is_zero() or ahead.is_zero()
  }
}

proof fn opposites_differ(direction: Vector, back: Vector, ahead: Vector) {
  require back.z == 0, ahead.z == 0, back.cross(ahead).z == 0, back.dot(ahead) < 0
  claim can_cancel(direction.dot(back), direction.dot(ahead), 0)

  signs_cancel(direction.dot(back), ahead.dot(ahead), direction.dot(ahead), -back.dot(ahead), 0, 1)
}

// A spot on a segment is nearest if neither end is behind it, as seen from the point.
proof fn facing_is_nearest(spot: Vector, from: Vector, to: Vector, point: Vector) {
  require from.z > 0, to.z > 0, point.z > 0, is_on(spot, from, to)
  require step(point, spot).dot(step(spot, from)) >= 0, step(point, spot).dot(step(spot, to)) >= 0
  claim is_nearest_on(spot, from, to, point)

  prove every other: Vector {
    if is_on(other, from, to) {
      order(spot, other) == 0 or compare(distance(point, spot), distance(point, other)) < 0
    }
  } by {
    all_is_ahead(step(point, spot), spot, from, to, other)
    onward_is_farther(point, spot, other)
  }
}

// The nearest point is an end that the point is level with or beyond, or else the mix of the ends
// that's straight across from it.
internal proof fn nearest_by_signs(from: Vector, to: Vector, point: Vector) {
  require from.z > 0, to.z > 0, point.z > 0

  spec past = step(from, point).dot(step(from, to))
  spec short = step(point, to).dot(step(from, to))
  spec mix = from.times(short).plus(to.times(past))
  claim if past <= 0 { is_nearest_on(from, from, to, point) } by {
    pair(from, to)
    prove step(point, from).dot(step(from, to)) == -past
    facing_is_nearest(from, from, to, point)
  }

  claim if short <= 0 { is_nearest_on(to, from, to, point) } by {
    prove step(point, to).dot(step(to, from)) == -short

    // The rest of the segment leads away from the point.
    facing_is_nearest(to, from, to, point)
  }

  claim if past > 0 and short > 0 {
    is_between(mix, from, to) and is_nearest_on(mix, from, to, point)
  } by {
    mix_is_between(from, to, short, past)
    mix_is_across(from, to, point, short, past)

    // Both ends are at right angles to the step from the point, so neither is behind the mix.
    facing_is_nearest(mix, from, to, point)
  }
}

proof fn mix_is_across(from: Vector, to: Vector, point: Vector, short: Int, past: Int) {
  require step(from, point).dot(step(from, to)) == past,
    step(point, to).dot(step(from, to)) == short

  spec mix = from.times(short).plus(to.times(past))
  claim step(point, mix).dot(step(mix, from)) == 0 and step(point, mix).dot(step(mix, to)) == 0

  along = step(from, to)
  prove step(point, mix) == step(from, point).times(-short).plus(step(point, to).times(past))
  weights_cancel(step(from, point), step(point, to), along, short, past)
  stays_across(step(point, mix), along, step(mix, from), -past)
  stays_across(step(point, mix), along, step(mix, to), short)
}

proof fn weights_cancel(u: Vector, v: Vector, along: Vector, short: Int, past: Int) {
  require u.dot(along) == past, v.dot(along) == short
  claim u.times(-short).plus(v.times(past)).dot(along) == 0
}

proof fn stays_across(across: Vector, along: Vector, scaled: Vector, factor: Int) {
  require across.dot(along) == 0, scaled == along.times(factor)
  claim across.dot(scaled) == 0
}
