// Why eight sets of eased limits say the same as the margin.

part of margin

spec fn is_further(point: Point, other: Point, x: Int, y: Int) -> Bool {
  other.step_to(point).dot(Vector { x, y, z: 0 }) > 0
}

proof fn further_is_ordered(a: Point, b: Point, c: Point, x: Int, y: Int) {
  require is_further(a, b, x, y), not is_further(c, b, x, y)
  claim not is_further(c, a, x, y)

  toward = Vector { x, y, z: 0 }
  prove a.step_to(c).dot(toward) * b.value().z
    == b.step_to(c).dot(toward) * a.value().z - b.step_to(a).dot(toward) * c.value().z
}

spec fn Allowance.is_on_an_axis(self) -> Bool {
  (@x == 0 and (@y == 1 or @y == -1)) or (@y == 0 and (@x == 1 or @x == -1))
}

// Whether the allowance's corner goes its way as fast as this corner goes any way.
spec fn Allowance.keeps_up(self, corner: Point, motion: Vector) -> Bool {
  opaque
  meaning.size(meaning.velocity(motion, corner)) * @corner.value().z
    <= @pace(@corner, motion) * corner.value().z
}

// A corner that's between two others goes no faster than both of them.
proof fn an_end_keeps_up(one: Allowance, other: Allowance, corner: Point, motion: Vector) {
  require one.x == other.x, one.y == other.y
  require not is_further(corner, one.corner, -one.y.abs(), -one.x.abs())
  require not is_further(corner, other.corner, one.y.abs(), one.x.abs())
  require one.is_on_an_axis()
  claim if one.pace(corner, motion) == meaning.size(meaning.velocity(motion, corner)) {
    one.keeps_up(corner, motion) or other.keeps_up(corner, motion)
  }

  pace_by_step(one, corner, motion)
  pace_by_step(other, corner, motion)
}

proof fn pace_by_step(allowance: Allowance, corner: Point, motion: Vector) {
  spec step = allowance.corner.step_to(corner)
  claim allowance.pace(corner, motion) * allowance.corner.value().z
    == allowance.pace(allowance.corner, motion) * corner.value().z
      + motion.z * (allowance.y * step.x - allowance.x * step.y)
}

spec fn Allowance.eased(self, pin: Pin, side: Int, rate: Vector) -> Vector {
  pin.limit_value(side)
    .times(@margin.bottom() * @corner.value().z)
    .plus(rate.times(pin.unit_value()))
}

spec fn Allowance.has_rate(self, rate: Vector) -> Bool {
  at = @corner.value()
  rate == Vector { x: @x * at.z, y: @y * at.z, z: at.x * @y - at.y * @x }.times(@margin.top())
}

proof fn eased_limits_decide(allowance: Allowance, pins: [Pin], rate: Vector, eased: [Triple]) {
  require allowance.has_rate(rate), eased.size == 2 * pins.size
  require every at, pin in pins {
    eased[2 * at].value() == allowance.eased(pin, 1, rate)
      and eased[2 * at + 1].value() == allowance.eased(pin, -1, rate)
  }

  claim every motion: Vector {
    solver.is_free(eased, motion) == allowance.lets_slip(pins, motion)
  } by {
    if allowance.lets_slip(pins, motion) {
      prove every at in 0..eased.size { eased[at].value().dot(motion) >= 0 } by {
        eased_limits_decide_motion(allowance, pins[at / 2], rate, motion)
      }
    } else if solver.is_free(eased, motion) {
      prove every at in 0..pins.size { allowance.covers(pins[at], motion) } by {
        eased_limits_decide_motion(allowance, pins[at], rate, motion)
      }
    }
  }
}

proof fn eased_limits_decide_motion(allowance: Allowance, pin: Pin, rate: Vector, motion: Vector) {
  require allowance.has_rate(rate)
  claim allowance.covers(pin, motion)
    == (allowance.eased(pin, 1, rate).dot(motion) >= 0
      and allowance.eased(pin, -1, rate).dot(motion) >= 0)

  scale = allowance.margin.bottom() * allowance.corner.value().z
  allowed = allowance.margin.top() * allowance.pace(allowance.corner, motion) * pin.unit_value()
  contact.press_by_limits(pin, motion)
  prove scale > 0
  prove rate.dot(motion) == allowance.margin.top() * allowance.pace(allowance.corner, motion)
  prove allowance.eased(pin, 1, rate).dot(motion)
    == pin.limit_value(1).dot(motion) * scale + allowed
  prove allowance.eased(pin, -1, rate).dot(motion)
    == pin.limit_value(-1).dot(motion) * scale + allowed
}

// No allowance is more than the margin times the size of its own corner's velocity.
proof fn covered_is_within(allowance: Allowance, pin: Pin, motion: Vector) {
  require allowance.is_on_an_axis(), allowance.margin.top() >= 0, allowance.covers(pin, motion)
  claim meaning.is_within_margin(
    pin.contact,
    pin.normal.value(),
    allowance.margin,
    allowance.corner,
    motion,
  )

  size = meaning.size(meaning.velocity(motion, allowance.corner))
  prove allowance.pace(allowance.corner, motion) <= size
  faster_covers_more(
    pin.press(motion),
    pin.unit_value(),
    allowance.margin,
    allowance.pace(allowance.corner, motion),
    allowance.corner.value().z,
    size,
    allowance.corner.value().z,
  )
}

proof fn within_is_covered(allowance: Allowance, pin: Pin, corner: Point, motion: Vector) {
  require allowance.keeps_up(corner, motion), allowance.margin.top() >= 0
  require meaning.is_within_margin(
    pin.contact,
    pin.normal.value(),
    allowance.margin,
    corner,
    motion,
  )
  claim allowance.covers(pin, motion)

  size = meaning.size(meaning.velocity(motion, corner))
  press_decides(pin, allowance.margin, corner, motion)
  faster_covers_more(
    pin.press(motion),
    pin.unit_value(),
    allowance.margin,
    size,
    corner.value().z,
    allowance.pace(allowance.corner, motion),
    allowance.corner.value().z,
  )
}

proof fn press_decides(pin: Pin, margin: Fraction, corner: Point, motion: Vector) {
  claim pin.unit_value() > 0
  claim meaning.is_within_margin(pin.contact, pin.normal.value(), margin, corner, motion)
    == (pin.press(motion) * (margin.bottom() * corner.value().z)
      <= margin.top() * meaning.size(meaning.velocity(motion, corner)) * pin.unit_value())
}

// A press that's within the margin of the speed a / b is within that of a greater one, c / d.
proof fn faster_covers_more(
  press: Int,
  unit: Int,
  margin: Fraction,
  a: Int,
  b: Int,
  c: Int,
  d: Int,
) {
  require unit > 0, margin.top() >= 0, b > 0, d > 0, a * d <= c * b
  require press * (margin.bottom() * b) <= margin.top() * a * unit
  claim press * (margin.bottom() * d) <= margin.top() * c * unit
}

internal proof fn allowances_stand_for_margin(
  shape: Shape,
  contacts: [Contact],
  pins: [Pin],
  margin: Fraction,
  allowances: [Allowance],
) {
  require contact.are_placed(shape, contacts, pins), are_of(shape, margin, allowances)
  require margin.top() >= 0
  claim every motion: Vector {
    slips(pins, allowances, motion) == meaning.slips(shape, contacts, margin, motion)
  } by {
    prove every allowance in allowances {
      if allowance.lets_slip(pins, motion) { meaning.slips(shape, contacts, margin, motion) }
    } by {
      prove is_fast_enough(shape, contacts, margin, allowance.corner, motion) by {
        prove every at in 0..pins.size {
          meaning.is_within_margin(
            pins[at].contact,
            pins[at].normal.value(),
            margin,
            allowance.corner,
            motion,
          )
        } by {
          covered_is_within(allowance, pins[at], motion)
        }
      }
    }

    prove every corner in shape.corners {
      if not motion.is_zero() and is_fast_enough(shape, contacts, margin, corner, motion) {
        slips(pins, allowances, motion)
      }
    } by {
      if allowances.first_where(allowance => allowance.keeps_up(corner, motion))
          is some(allowance) {
        prove every at in 0..pins.size { allowance.covers(pins[at], motion) } by {
          within_is_covered(allowance, pins[at], corner, motion)
        }
      }
    }
  }
}

spec fn is_fast_enough(
  shape: Shape,
  contacts: [Contact],
  margin: Fraction,
  corner: Point,
  motion: Vector,
) -> Bool {
  every touch in contacts {
    meaning.is_within_margin(touch, meaning.normal_at(shape, touch.at), margin, corner, motion)
  }
}

// Whether every motion has an allowance that isn't negative.
internal spec fn let_escapes_slip(allowances: [Allowance]) -> Bool {
  every motion: Vector {
    any allowance in allowances { allowance.is_open(motion) }
  }
}

spec fn Allowance.is_open(self, motion: Vector) -> Bool {
  opaque
  @margin.top() >= 0 and @pace(@corner, motion) >= 0
}

internal proof fn escapes_slip(shape: Shape, margin: Fraction, allowances: [Allowance]) {
  require are_of(shape, margin, allowances), margin.top() >= 0
  claim let_escapes_slip(allowances)
}

internal proof fn firm_is_tight(pins: [Pin], allowances: [Allowance]) {
  require let_escapes_slip(allowances), are_firm(pins, allowances)
  claim every motion: Vector { not contact.is_free(pins, motion) } by {
    if contact.is_free(pins, motion)
        and allowances.first_where(allowance => allowance.is_open(motion)) is some(allowance) {
      prove every pin in pins { allowance.covers(pin, motion) } by {
        allowed_is_covered(allowance, pin, motion)
      }
    }
  }
}

proof fn allowed_is_covered(allowance: Allowance, pin: Pin, motion: Vector) {
  require allowance.is_open(motion), pin.allows(motion)
  claim allowance.covers(pin, motion)

  contact.limits_decide_motion(pin, motion)
  contact.press_by_limits(pin, motion)
  prove pin.unit_value() > 0
  prove pin.press(motion) * (allowance.margin.bottom() * allowance.corner.value().z) <= 0
}

internal proof fn lesser_press_is_covered(
  allowance: Allowance,
  pin: Pin,
  other: Pin,
  motion: Vector,
) {
  require allowance.covers(other, motion)
  require pin.press(motion) * other.unit_value() <= other.press(motion) * pin.unit_value()
  claim allowance.covers(pin, motion)

  scale = allowance.margin.bottom() * allowance.corner.value().z
  allowed = allowance.margin.top() * allowance.pace(allowance.corner, motion)
  prove pin.unit_value() > 0 and other.unit_value() > 0 and scale > 0
  ratios_are_ordered(
    pin.press(motion),
    pin.unit_value(),
    other.press(motion),
    other.unit_value(),
    allowed,
    scale,
  )
}

// If a / b <= c / d <= e / f, then a / b <= e / f.
proof fn ratios_are_ordered(a: Int, b: Int, c: Int, d: Int, e: Int, f: Int) {
  require b > 0, d > 0, f > 0, a * d <= c * b, c * f <= e * d
  claim a * f <= e * b
}

internal proof fn still_slips(
  shape: Shape,
  fewer: [Contact],
  more: [Contact],
  higher: Fraction,
  lower: Fraction,
  motion: Vector,
) {
  require every touch in fewer { more.has(touch) }
  require lower.top() * higher.bottom() <= higher.top() * lower.bottom()
  require meaning.slips(shape, more, lower, motion)
  claim meaning.slips(shape, fewer, higher, motion)

  if shape.corners.first_where(corner => is_fast_enough(shape, more, lower, corner, motion))
      is some(corner) {
    prove is_fast_enough(shape, fewer, higher, corner, motion) by {
      prove every touch in fewer {
        meaning.is_within_margin(touch, meaning.normal_at(shape, touch.at), higher, corner, motion)
      } by {
        still_within(touch, meaning.normal_at(shape, touch.at), higher, lower, corner, motion)
      }
    }
  }
}

proof fn still_within(
  touch: Contact,
  normal: Vector,
  higher: Fraction,
  lower: Fraction,
  corner: Point,
  motion: Vector,
) {
  require lower.top() * higher.bottom() <= higher.top() * lower.bottom()
  require meaning.is_within_margin(touch, normal, lower, corner, motion)
  claim meaning.is_within_margin(touch, normal, higher, corner, motion)
}

internal proof fn slip_at_zero_escapes(
  shape: Shape,
  contacts: [Contact],
  margin: Fraction,
  motion: Vector,
) {
  require meaning.are_accepted(shape, contacts), margin.top() == 0
  require meaning.slips(shape, contacts, margin, motion)
  claim meaning.is_escape(shape, contacts, motion)

  if shape.corners.first_where(corner => is_fast_enough(shape, contacts, margin, corner, motion))
      is some(corner) {
    prove every touch in contacts {
      meaning.allows(touch, meaning.normal_at(shape, touch.at), motion)
    } by {
      within_zero_allows(touch, meaning.normal_at(shape, touch.at), margin, corner, motion)
    }
  }
}

proof fn within_zero_allows(
  touch: Contact,
  normal: Vector,
  margin: Fraction,
  corner: Point,
  motion: Vector,
) {
  require touch.friction.top() >= 0, margin.top() == 0
  require meaning.is_within_margin(touch, normal, margin, corner, motion)
  claim meaning.allows(touch, normal, motion)

  moving = meaning.velocity(motion, touch.at)
  drag = normal.cross(moving).z.abs() * touch.friction.top()
  prove drag >= 0 and margin.bottom() * corner.value().z > 0
  prove -normal.dot(moving) * touch.friction.bottom() + drag <= 0
}
