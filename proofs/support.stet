// Why the forces that a pin can bear are just the mixes of its extremes.

part of support

spec fn exerts(pin: Pin, force: Vector) -> Bool {
  opaque

  claim not result or force.effort() > 0

  meaning.can_exert(pin.contact, pin.normal.value(), force)
}

// Whether the pin can exert this force, and it takes all of the strength.
internal spec fn is_full(pin: Pin, strength: Fraction, force: Amount) -> Bool {
  opaque
  exerts(pin, force.scaled)
    and force.scaled.effort() * strength.bottom() == force.unit * strength.top()
}

// Whether the two forces point the same way.
spec fn is_along(force: Vector, other: Vector) -> Bool {
  opaque
  force.effort() > 0 and force.times(other.effort()) == other.times(force.effort())
}

spec fn has_along(extremes: [Wrench], direction: Vector) -> Bool {
  any force in extremes { is_along(force.value().scaled, direction) }
}

// Positive if `to` is counterclockwise from `from`.
spec fn sweep(from: Vector, to: Vector) -> Int { from.x * to.y - from.y * to.x }

spec fn is_inside(pin: Pin, force: Vector) -> Bool {
  sweep(pin.limit_value(-1), force) > 0 and sweep(force, pin.limit_value(1)) > 0
}

spec fn has_if_inside(pin: Pin, extremes: [Wrench], direction: Vector) -> Bool {
  not is_inside(pin, direction) or has_along(extremes, direction)
}

// A force along an axis, by the number of quarter turns from the x axis.
spec fn axis_at(pin: Pin, turns: Int) -> Vector {
  at = pin.contact.at.value()
  if turns == 0 { return Vector { x: at.z, y: 0, z: -at.y } }
  if turns == 1 { return Vector { x: 0, y: at.z, z: at.x } }
  if turns == 2 { Vector { x: -at.z, y: 0, z: at.y } } else { Vector { x: 0, y: -at.z, z: -at.x } }
}

spec fn are_extremes(pin: Pin, strength: Fraction, extremes: [Wrench]) -> Bool {
  opaque
  (every force in extremes { is_full(pin, strength, force.value()) })
    and has_along(extremes, pin.limit_value(1))
    and has_along(extremes, pin.limit_value(-1))
    and every turns in 0..4 { has_if_inside(pin, extremes, axis_at(pin, turns)) }
}

// Whether the force has the torque that comes of acting at the pin.
spec fn acts_at(pin: Pin, force: Vector) -> Bool {
  at = pin.contact.at.value()
  force.z * at.z == at.x * force.y - at.y * force.x
}

spec fn push_of(pin: Pin, force: Vector) -> Int {
  pin.normal.value().x * force.x + pin.normal.value().y * force.y
}

// A force is within friction just when it's between the two sides of the cone.
proof fn cone_by_sweeps(pin: Pin, force: Vector) {
  claim exerts(pin, force)
    == (acts_at(pin, force)
      and push_of(pin, force) > 0
      and sweep(pin.limit_value(-1), force) >= 0
      and sweep(force, pin.limit_value(1)) >= 0)
  claim if is_inside(pin, force) { push_of(pin, force) > 0 and pin.contact.friction.top() > 0 }

  grip = push_of(pin, force) * pin.contact.friction.top()
  drag = sweep(pin.normal.value(), force) * pin.contact.friction.bottom()
  scale = pin.contact.at.value().z
  prove sweep(pin.limit_value(-1), force) == (grip + drag) * scale
  prove sweep(force, pin.limit_value(1)) == (grip - drag) * scale
  prove sweep(pin.limit_value(-1), force).sign() == (grip + drag).sign()
  prove sweep(force, pin.limit_value(1)).sign() == (grip - drag).sign()
  prove sweep(pin.normal.value(), force).abs() * pin.contact.friction.bottom() == drag.abs()
}

proof fn inside_is_exerted(pin: Pin, force: Vector) {
  require is_inside(pin, force), acts_at(pin, force)
  claim exerts(pin, force)

  cone_by_sweeps(pin, force)
}

proof fn sides_are_exerted(pin: Pin) {
  spec left = pin.limit_value(1)
  spec right = pin.limit_value(-1)
  claim exerts(pin, left) and exerts(pin, right)
  claim pin.contact.friction.top() == 0 or sweep(right, left) > 0

  (normal, friction) = (pin.normal.value(), pin.contact.friction)
  scale = (normal.x * normal.x + normal.y * normal.y) * pin.contact.at.value().z * friction.bottom()
  prove normal.x * normal.x + normal.y * normal.y > 0
  prove scale > 0
  prove push_of(pin, left) == scale and push_of(pin, right) == scale
  prove sweep(right, left) == 2 * scale * pin.contact.at.value().z * friction.top()
  prove acts_at(pin, left) and acts_at(pin, right)
  cone_by_sweeps(pin, left)
  cone_by_sweeps(pin, right)
}

// `other` is `force` times `above / below`.
proof fn in_proportion(force: Vector, other: Vector, above: Int, below: Int) {
  require above >= 0, below > 0, other.times(below) == force.times(above)
  claim other.effort() * below == force.effort() * above
}

proof fn exerted_in_proportion(pin: Pin, force: Vector, other: Vector, above: Int, below: Int) {
  require above > 0, below > 0, other.times(below) == force.times(above), exerts(pin, force)
  claim exerts(pin, other)

  (left, right) = (pin.limit_value(1), pin.limit_value(-1))
  cone_by_sweeps(pin, force)
  cone_by_sweeps(pin, other)
  prove push_of(pin, other) * below == push_of(pin, force) * above
  prove sweep(right, other) * below == sweep(right, force) * above
  prove sweep(other, left) * below == sweep(force, left) * above
  prove acts_at(pin, other)
}

proof fn scaled_to_full(strength: Fraction, direction: Vector, force: Amount) {
  spec below = direction.effort() * strength.bottom()

  require strength.top() > 0, direction.effort() > 0, force.unit > 0
  require force.equals(Amount { scaled: direction.times(strength.top()), unit: below })

  claim is_along(force.scaled, direction)
  claim every pin: Pin {
    if exerts(pin, direction) { is_full(pin, strength, force) }
  }

  above = force.unit * strength.top()
  in_proportion(direction, force.scaled, above, below)
  prove force.scaled.effort() * strength.bottom() == above
  wrench.equals_is_transitive(
    Amount { scaled: force.scaled, unit: force.scaled.effort() },
    Amount { scaled: force.scaled.times(strength.bottom()), unit: above },
    Amount { scaled: direction, unit: direction.effort() },
  )
  prove every pin: Pin {
    if exerts(pin, direction) { exerts(pin, force.scaled) }
  } by {
    exerted_in_proportion(pin, direction, force.scaled, above, below)
  }
}

// `other` and `other_usage` are `force` and `usage`, times `above / below`.
internal proof fn borne_in_proportion(
  support: Support,
  force: Vector,
  usage: Int,
  other: Vector,
  other_usage: Int,
  above: Int,
  below: Int,
) {
  require above >= 0, below > 0, meaning.can_bear(support.value(), force, usage)
  require other.times(below) == force.times(above), other_usage * below == usage * above
  claim meaning.can_bear(support.value(), other, other_usage)
  claim other.effort() * below == force.effort() * above

  in_proportion(force, other, above, below)
  if above > 0 and not force.is_zero() {
    exerted_in_proportion(support.pin, force, other, above, below)
  } else {
    prove other.is_zero()
  }

  (top, bottom) = (support.strength.top(), support.strength.bottom())
  prove force.effort() * bottom * above <= usage * top * above
  prove other.effort() * bottom * below <= other_usage * top * below
}

internal proof fn sum_is_borne(support: Support, a: Vector, a_usage: Int, b: Vector, b_usage: Int) {
  require meaning.can_bear(support.value(), a, a_usage),
    meaning.can_bear(support.value(), b, b_usage)
  claim meaning.can_bear(support.value(), a.plus(b), a_usage + b_usage)

  if not a.is_zero() and not b.is_zero() {
    cone_by_sweeps(support.pin, a)
    cone_by_sweeps(support.pin, b)
    cone_by_sweeps(support.pin, a.plus(b))
  }

  prove a.plus(b).effort() * support.strength.bottom()
    <= (a.effort() + b.effort()) * support.strength.bottom()
}

// A mix of two forces, divided by `unit`.
internal spec data Span {
  first: Vector,
  first_share: Int,
  second: Vector,
  second_share: Int,
  unit: Int,
}

// Whether the mix comes to this force, and its efforts to this force's effort.
internal spec fn Span.gives(self, force: Vector) -> Bool {
  opaque
  @unit > 0
    and @first_share >= 0
    and @second_share >= 0
    and force.times(@unit) == @first.times(@first_share).plus(@second.times(@second_share))
    and force.effort() * @unit == @first.effort() * @first_share + @second.effort() * @second_share
}

spec fn span_along(direction: Vector, above: Int, below: Int) -> Span {
  Span { first: direction, first_share: above, second: direction, second_share: 0, unit: below }
}

spec fn span_between(first: Vector, second: Vector, force: Vector) -> Span {
  Span {
    first,
    first_share: sweep(force, second),
    second,
    second_share: sweep(first, force),
    unit: sweep(first, second),
  }
}

// The quadrant that starts at the axis with this many quarter turns, with both of its edges.
spec fn is_in_quadrant(force: Vector, turns: Int) -> Bool {
  (if turns == 0 or turns == 3 { force.x >= 0 } else { force.x <= 0 })
    and (if turns < 2 { force.y >= 0 } else { force.y <= 0 })
}

spec fn quadrant_of(force: Vector) -> Int {
  claim 0 <= result < 4 and is_in_quadrant(force, result)

  if force.y >= 0 {
    if force.x >= 0 { 0 } else { 1 }
  } else if force.x <= 0 {
    2
  } else {
    3
  }
}

// Splits a force between the sides of the part of the cone that's in the same quadrant.
internal spec fn span_of(pin: Pin, force: Vector) -> Span {
  opaque
  (left, right) = (pin.limit_value(1), pin.limit_value(-1))
  if sweep(right, force) == 0 {
    return span_along(right, push_of(pin, force), push_of(pin, right))
  }

  if sweep(force, left) == 0 {
    return span_along(left, push_of(pin, force), push_of(pin, left))
  }

  turns = quadrant_of(force)
  first = if is_in_quadrant(right, turns) { right } else { axis_at(pin, turns) }
  second = if is_in_quadrant(left, turns) { left } else { axis_at(pin, (turns + 1) % 4) }
  span_between(first, second, force)
}

// Whether one of the support's extremes points this way.
internal spec fn Support.has_direction(self, direction: Vector) -> Bool {
  direction.effort() > 0 and has_along(@extremes, direction)
}

internal proof fn extremes_span(support: Support, force: Vector) {
  require meaning.can_exert(support.pin.contact, support.pin.normal.value(), force)

  spec span = span_of(support.pin, force)
  claim span.gives(force)
    and support.has_direction(span.first)
    and support.has_direction(span.second)

  pin = support.pin
  (left, right) = (pin.limit_value(1), pin.limit_value(-1))
  prove exerts(pin, force)
  sides_are_exerted(pin)
  cone_by_sweeps(pin, force)
  cone_by_sweeps(pin, left)
  cone_by_sweeps(pin, right)
  prove has_along(support.extremes, left) and has_along(support.extremes, right)

  // A force along a side of the cone needs no second direction.
  if sweep(right, force) == 0 {
    side_spans(pin, right, force)
  } else if sweep(force, left) == 0 {
    side_spans(pin, left, force)
  } else {
    turns = quadrant_of(force)
    (start, end) = (axis_at(pin, turns), axis_at(pin, (turns + 1) % 4))
    prove has_if_inside(pin, support.extremes, start) and has_if_inside(pin, support.extremes, end)
    axes_bound_quadrant(pin, turns)
    cone_meets_quadrant(right, force, left, start, end)
    prove is_in_quadrant(right, turns) == (sweep(start, right) >= 0 and sweep(right, end) >= 0)
    prove is_in_quadrant(left, turns) == (sweep(start, left) >= 0 and sweep(left, end) >= 0)
    prove span == span_between(span.first, span.second, force)
    pair_spans(pin, span.first, span.second, force, turns)
  }
}

proof fn side_spans(pin: Pin, side: Vector, force: Vector) {
  require acts_at(pin, side), acts_at(pin, force), sweep(side, force) == 0
  require push_of(pin, side) > 0, push_of(pin, force) > 0
  claim span_along(side, push_of(pin, force), push_of(pin, side)).gives(force)

  (above, below) = (push_of(pin, force), push_of(pin, side))
  torque_follows(pin, force, below, side, above, side, 0)
}

proof fn torque_follows(
  pin: Pin,
  force: Vector,
  unit: Int,
  a: Vector,
  a_share: Int,
  b: Vector,
  b_share: Int,
) {
  require acts_at(pin, force), acts_at(pin, a), acts_at(pin, b)
  require force.x * unit == a.x * a_share + b.x * b_share
  require force.y * unit == a.y * a_share + b.y * b_share
  claim force.z * unit == a.z * a_share + b.z * b_share

  scale = pin.contact.at.value().z
  prove force.z * unit * scale == (a.z * a_share + b.z * b_share) * scale
}

proof fn axes_bound_quadrant(pin: Pin, turns: Int) {
  require 0 <= turns < 4

  spec start = axis_at(pin, turns)
  spec end = axis_at(pin, (turns + 1) % 4)
  claim acts_at(pin, start) and acts_at(pin, end) and sweep(start, end) > 0
  claim start.effort() > 0 and end.effort() > 0
  claim is_in_quadrant(start, turns) and is_in_quadrant(end, turns)
  claim every force: Vector {
    is_in_quadrant(force, turns) == (sweep(start, force) >= 0 and sweep(force, end) >= 0)
  }
}

// A force is strictly inside one wedge and within another. Each side of the first wedge is then
// within the second, or else the second's own side is strictly inside the first.
proof fn cone_meets_quadrant(
  right: Vector,
  force: Vector,
  left: Vector,
  start: Vector,
  end: Vector,
) {
  require sweep(right, force) > 0, sweep(force, left) > 0, sweep(right, left) > 0
  require sweep(start, force) >= 0, sweep(force, end) >= 0, sweep(start, end) > 0

  spec has_right = sweep(start, right) >= 0 and sweep(right, end) >= 0
  spec has_left = sweep(start, left) >= 0 and sweep(left, end) >= 0
  claim if has_right {
    sweep(right, end) > 0
  } else {
    sweep(right, start) > 0 and sweep(start, left) > 0
  }

  claim if has_left {
    sweep(start, left) > 0
  } else {
    sweep(right, end) > 0 and sweep(end, left) > 0
  }

  four_sweeps(right, force, start, end)
  four_sweeps(force, left, start, end)
  four_sweeps(right, left, force, start)
  four_sweeps(right, left, force, end)
}

proof fn four_sweeps(a: Vector, b: Vector, c: Vector, d: Vector) {
  claim sweep(a, b) * sweep(c, d) == sweep(a, c) * sweep(b, d) - sweep(a, d) * sweep(b, c)
}

proof fn pair_spans(pin: Pin, first: Vector, second: Vector, force: Vector, turns: Int) {
  require acts_at(pin, first), acts_at(pin, second), acts_at(pin, force)
  require is_in_quadrant(first, turns), is_in_quadrant(second, turns), is_in_quadrant(force, turns)
  require sweep(first, force) >= 0, sweep(force, second) >= 0, sweep(first, second) > 0
  claim span_between(first, second, force).gives(force)

  (a, b, unit) = (sweep(force, second), sweep(first, force), sweep(first, second))
  torque_follows(pin, force, unit, first, a, second, b)
}

// An extreme that points this way, scaled to be the direction itself.
internal proof fn direction_is_spanned(support: Support, direction: Vector) {
  require support.has_direction(direction)
  claim any extreme in support.extremes {
    span_to(extreme.value().scaled, direction).gives(direction)
  }
}

internal spec fn span_to(extreme: Vector, direction: Vector) -> Span {
  span_along(extreme, direction.effort(), extreme.effort())
}

internal proof fn extremes_are_full(support: Support) {
  claim every force in support.extremes {
    meaning.can_bear(support.value(), force.value().scaled, force.value().unit)
      and force.value().scaled.effort() * support.strength.bottom()
        == force.value().unit * support.strength.top()
  }
}

// A side of the cone, with a usage at which the pin can bear it.
internal proof fn side_is_borne(support: Support, side: Int) {
  require side == 1 or side == -1

  spec limit = support.pin.limit_value(side)
  claim meaning.can_bear(support.value(), limit, limit.effort() * support.strength.bottom())

  sides_are_exerted(support.pin)
}

internal proof fn supports_stand_for_contacts(
  supports: [Support],
  shape: Shape,
  contacts: [RatedContact],
  general: Fraction,
) {
  require stand_for(supports, shape, contacts, general)
  claim bearers_of(supports) == meaning.bearers(shape, contacts, general)
  claim contact.are_placed(shape, meaning.unrated(contacts), pins_in(supports))
}

// A force that the pin can bear is a mix of its cone's two sides, and neither resists the motion.
internal proof fn borne_force_allows(support: Support, force: Vector, usage: Int, motion: Vector) {
  require meaning.can_bear(support.value(), force, usage), support.pin.allows(motion)
  claim force.dot(motion) >= 0

  pin = support.pin
  (left, right) = (pin.limit_value(1), pin.limit_value(-1))
  if not force.is_zero() {
    prove exerts(pin, force)
    sides_are_exerted(pin)
    cone_by_sweeps(pin, force)
    cone_by_sweeps(pin, right)
    contact.limits_decide_motion(pin, motion)
    if sweep(right, force) == 0 {
      side_spans(pin, right, force)
      mix_allows(force, span_along(right, push_of(pin, force), push_of(pin, right)), motion)
    } else if sweep(force, left) == 0 {
      side_spans(pin, left, force)
      mix_allows(force, span_along(left, push_of(pin, force), push_of(pin, left)), motion)
    } else {
      span = span_between(right, left, force)
      torque_follows(pin, force, span.unit, right, span.first_share, left, span.second_share)
      mix_allows(force, span, motion)
    }
  }
}

proof fn mix_allows(force: Vector, span: Span, motion: Vector) {
  require span.unit > 0, span.first_share >= 0, span.second_share >= 0
  require force.times(span.unit)
    == span.first.times(span.first_share).plus(span.second.times(span.second_share))
  require span.first.dot(motion) >= 0, span.second.dot(motion) >= 0
  claim force.dot(motion) >= 0

  prove force.dot(motion) * span.unit
    == span.first.dot(motion) * span.first_share + span.second.dot(motion) * span.second_share
}
