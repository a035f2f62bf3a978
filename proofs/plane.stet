// What `order` and `side` obey. The algebra is all here, so the proofs about outlines only have to
// reason about signs.

part of plane

// The product of two signs, written by cases to keep multiplication out of those proofs.
internal spec fn signed(sign: Int, other: Int) -> Int {
  if sign > 0 { other } else if sign < 0 { -other } else { 0 }
}

// Whether three numbers with these signs could add up to zero.
internal spec fn can_cancel(a: Int, b: Int, c: Int) -> Bool {
  (a > 0 or b > 0 or c > 0) == (a < 0 or b < 0 or c < 0)
}

proof fn heading_scales(step: Vector, factor: Int) {
  claim heading(step.times(factor)) == signed(factor.sign(), heading(step))
}

proof fn headings_cancel(u: Vector, a: Int, v: Vector, b: Int, w: Vector, c: Int) {
  require u.times(a).plus(v.times(b)).plus(w.times(c)).is_zero()
  claim can_cancel(
    signed(a.sign(), heading(u)),
    signed(b.sign(), heading(v)),
    signed(c.sign(), heading(w)),
  )
}

internal proof fn pair(a: Vector, b: Vector) {
  claim order(b, a) == -order(a, b) and order(a, a) == 0 and order(b, b) == 0
  claim side(a, b, a) == 0 and side(a, b, b) == 0 and side(b, a, a) == 0 and side(b, a, b) == 0
}

// The order has no cycles, and swapping two points swaps left and right.
internal proof fn triangle(a: Vector, b: Vector, c: Vector) {
  require a.z > 0, b.z > 0, c.z > 0
  claim order(b, a) == -order(a, b) and order(c, b) == -order(b, c) and order(a, c) == -order(c, a)
  claim can_cancel(order(a, b), order(b, c), order(c, a)) by {
    headings_cancel(step(a, b), c.z, step(b, c), a.z, step(c, a), b.z)
  }

  spec turn = side(a, b, c)
  claim side(b, c, a) == turn and side(c, a, b) == turn
  claim side(b, a, c) == -turn and side(c, b, a) == -turn and side(a, c, b) == -turn

  volume = a.cross(b).dot(c)
  prove b.cross(a).dot(c) == -volume and c.cross(b).dot(a) == -volume
  prove a.cross(c).dot(b) == -volume
}

// The steps from a hub to three points cancel, if each is weighted by the turn between the other
// two.
internal proof fn fan(hub: Vector, a: Vector, b: Vector, c: Vector) {
  claim can_cancel(
    signed(side(hub, b, c), order(hub, a)),
    signed(side(hub, c, a), order(hub, b)),
    signed(side(hub, a, b), order(hub, c)),
  )

  headings_cancel(
    step(hub, a),
    hub.cross(b).dot(c),
    step(hub, b),
    hub.cross(c).dot(a),
    step(hub, c),
    hub.cross(a).dot(b),
  )
}

// A point is between two others if it's on their line, and comes between them in the order.
internal proof fn between_by_signs(point: Vector, from: Vector, to: Vector) {
  require point.z > 0
  claim is_between(point, from, to)
    == (side(from, to, point) == 0 and signed(order(point, from), order(point, to)) < 0)
  claim is_between(point, to, from) == is_between(point, from, to)

  (back, ahead) = (step(point, from), step(point, to))
  prove back.cross(ahead).z == point.z * from.cross(to).dot(point)
}

// Part of a segment has the same left and right as the whole.
internal proof fn part_of_segment(from: Vector, to: Vector, point: Vector, other: Vector) {
  require from.z > 0, to.z > 0, point.z > 0, other.z > 0, is_between(point, from, to)
  claim order(from, point) == order(from, to) and order(from, to) != 0
  claim side(from, point, other) == side(from, to, other)
  claim if is_between(other, from, point) { is_between(other, from, to) }

  between_by_signs(point, from, to)
  triangle(from, to, point)
  triangle(from, to, other)
  triangle(from, point, other)
  triangle(to, point, other)
  fan(from, to, point, other)
  between_by_signs(other, from, point)
  between_by_signs(other, from, to)
}

// Whether each segment has the other's ends on opposite sides.
internal spec fn segments_cross(a: Vector, b: Vector, c: Vector, d: Vector) -> Bool {
  signed(side(a, b, c), side(a, b, d)) < 0 and signed(side(c, d, a), side(c, d, b)) < 0
}

// What `Edge.meets` tests.
internal spec fn cross_or_touch(a: Vector, b: Vector, c: Vector, d: Vector) -> Bool {
  segments_cross(a, b, c, d)
    or is_between(a, c, d)
    or is_between(b, c, d)
    or is_between(c, a, b)
    or is_between(d, a, b)
}

// That test finds every shared point, unless the two segments have the same two ends.
internal proof fn meeting_by_signs(a: Vector, b: Vector, c: Vector, d: Vector) {
  require a.z > 0, b.z > 0, c.z > 0, d.z > 0
  claim if cross_or_touch(a, b, c, d) { segments_meet(a, b, c, d) } by {
    if segments_cross(a, b, c, d) { crossing_has_a_point(a, b, c, d) }
  }

  claim if segments_meet(a, b, c, d) {
    cross_or_touch(a, b, c, d) or have_same_ends(a, b, c, d)
  } by {
    prove every point: Vector {
      if point.z > 0 and is_between(point, a, b) and is_between(point, c, d) {
        cross_or_touch(a, b, c, d) or have_same_ends(a, b, c, d)
      }
    } by {
      shared_point_shows(a, b, c, d, point)
    }
  }
}

internal spec fn have_same_ends(a: Vector, b: Vector, c: Vector, d: Vector) -> Bool {
  (order(a, c) == 0 and order(b, d) == 0) or (order(a, d) == 0 and order(b, c) == 0)
}

// A mix of two different points is between them.
internal proof fn mix_is_between(a: Vector, b: Vector, of_a: Int, of_b: Int) {
  require a.z > 0, b.z > 0, of_a > 0, of_b > 0, order(a, b) != 0

  spec mix = a.times(of_a).plus(b.times(of_b))
  claim mix.z > 0 and is_between(mix, a, b)

  prove step(mix, a) == step(a, b).times(-of_b) and step(mix, b) == step(a, b).times(of_a)
  heading_scales(step(a, b), -of_b)
  prove a.cross(b).dot(mix) == 0
  between_by_signs(mix, a, b)
}

proof fn crossing_has_a_point(a: Vector, b: Vector, c: Vector, d: Vector) {
  require a.z > 0, b.z > 0, c.z > 0, d.z > 0, segments_cross(a, b, c, d)
  claim segments_meet(a, b, c, d)

  // Each end is weighted by how far the other end is from the other segment's line.
  (of_a, of_b) = (c.cross(d).dot(b), -c.cross(d).dot(a))
  (of_c, of_d) = (-a.cross(b).dot(d), a.cross(b).dot(c))
  mixes_meet(a, b, c, d, of_a, of_b, of_c, of_d)
}

proof fn mixes_meet(a: Vector, b: Vector, c: Vector, d: Vector, p: Int, q: Int, r: Int, s: Int) {
  require a.z > 0, b.z > 0, c.z > 0, d.z > 0, order(a, b) != 0, order(c, d) != 0
  require p != 0, p.sign() == q.sign(), r != 0, r.sign() == s.sign()
  require a.times(p).plus(b.times(q)) == c.times(r).plus(d.times(s))
  claim segments_meet(a, b, c, d)

  mix_is_between(a, b, p.abs(), q.abs())
  mix_is_between(c, d, r.abs(), s.abs())
}

proof fn line_has_length(from: Vector, to: Vector, point: Vector) {
  require side(from, to, point) != 0, from.z > 0
  claim order(from, to) != 0

  prove step(from, to).cross(step(from, point)).z == from.z * from.cross(to).dot(point)
}

proof fn shared_point_shows(a: Vector, b: Vector, c: Vector, d: Vector, point: Vector) {
  require a.z > 0, b.z > 0, c.z > 0, d.z > 0, point.z > 0
  require is_between(point, a, b), is_between(point, c, d)
  claim cross_or_touch(a, b, c, d) or have_same_ends(a, b, c, d)

  sides_at_shared_point(a, b, c, d, point)
  between_by_signs(point, a, b)
  between_by_signs(point, c, d)
  if side(a, b, c) == 0 {
    between_by_signs(a, c, d)
    between_by_signs(b, c, d)
    between_by_signs(c, a, b)
    between_by_signs(d, a, b)
    triangle(a, c, point)
    triangle(a, d, point)
    triangle(b, c, point)
    triangle(b, d, point)
  }
}

proof fn sides_at_shared_point(a: Vector, b: Vector, c: Vector, d: Vector, point: Vector) {
  require a.z > 0, b.z > 0, c.z > 0, d.z > 0, point.z > 0
  require is_between(point, a, b), is_between(point, c, d)

  spec turn = side(a, b, c)
  claim side(a, b, d) == -turn and side(c, d, a) == -turn and side(c, d, b) == turn

  sides_from_inside(a, b, point, c)
  sides_from_inside(a, b, point, d)
  sides_from_inside(c, d, point, a)
  sides_from_inside(c, d, point, b)
}

proof fn sides_from_inside(from: Vector, to: Vector, point: Vector, other: Vector) {
  require from.z > 0, to.z > 0, point.z > 0, other.z > 0, is_between(point, from, to)

  spec turn = side(from, to, other)
  claim side(point, to, other) == turn and side(point, other, to) == -turn
  claim side(point, from, other) == -turn and side(point, other, from) == turn

  part_of_segment(from, to, point, other)
  part_of_segment(to, from, point, other)
  triangle(from, to, other)
  triangle(from, point, other)
  triangle(to, point, other)
}

// Two segments don't meet if some point comes after all of one, and before all of the other.
internal proof fn kept_apart(a: Vector, b: Vector, middle: Vector, c: Vector, d: Vector) {
  require a.z > 0, b.z > 0, middle.z > 0, c.z > 0, d.z > 0
  require order(a, middle) >= 0, order(b, middle) >= 0, order(middle, c) >= 0, order(middle, d) >= 0
  claim not segments_meet(a, b, c, d)

  prove every point: Vector {
    if point.z > 0 {
      (order(point, middle) > 0 or not is_between(point, a, b))
        and (order(middle, point) > 0 or not is_between(point, c, d))
        and order(middle, point) == -order(point, middle)
    }
  } by {
    between_by_signs(point, a, b)
    between_by_signs(point, c, d)
    triangle(a, middle, point)
    triangle(b, middle, point)
    triangle(c, middle, point)
    triangle(d, middle, point)
  }
}

internal proof fn same_place_is_between(from: Vector, to: Vector, point: Vector, twin: Vector) {
  require from.z > 0, to.z > 0, point.z > 0, twin.z > 0
  require is_between(point, from, to), order(point, twin) == 0
  claim is_between(twin, from, to)

  if side(point, twin, from) != 0 { line_has_length(point, twin, from) }
  part_of_segment(from, to, point, twin)
  triangle(from, point, twin)
  triangle(to, point, twin)
  between_by_signs(point, from, to)
  between_by_signs(twin, from, to)
}

// Whatever meets part of a segment meets the whole.
internal proof fn part_meets_less(from: Vector, to: Vector, stop: Vector, a: Vector, b: Vector) {
  require from.z > 0, to.z > 0, stop.z > 0, a.z > 0, b.z > 0, is_between(stop, from, to)
  claim if segments_meet(from, stop, a, b) { segments_meet(from, to, a, b) }

  prove every point: Vector {
    if point.z > 0 and is_between(point, from, stop) { is_between(point, from, to) }
  } by {
    part_of_segment(from, to, stop, point)
  }
}

// A point that's `above / below` of the way along a segment is between its ends.
internal proof fn share_is_between(
  from: Vector,
  to: Vector,
  point: Vector,
  above: Int,
  below: Int,
) {
  require from.z > 0, to.z > 0, point.z > 0, order(from, to) != 0, 0 < above < below
  require step(from, point).times(to.z * below) == step(from, to).times(point.z * above)
  claim is_between(point, from, to)

  whole = step(from, to)
  prove step(point, from).times(to.z * below) == whole.times(-point.z * above)
  prove step(point, to).times(from.z * below) == whole.times(point.z * (below - above))
  heading_scales(step(point, to), from.z * below)
  heading_scales(whole, -point.z * above)
  heading_scales(whole, point.z * (below - above))
  prove whole.cross(step(from, point)).z * (to.z * below) == 0
  prove whole.cross(step(from, point)).z == from.z * from.cross(to).dot(point)
  prove side(from, to, point) == 0
  between_by_signs(point, from, to)
}
