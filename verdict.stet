// The answer to whether some pins hold a shape, with its evidence.

part proofs/verdict

import big { Integer }
import ./contact { Contact, Pin }
import ./escape
import ./fraction { Fraction }
import ./meaning
import ./point { Point }
import ./shape { Shape }
import ./solver
import ./triple { Triple, Vector }

// `held` has a force for each contact, in the contacts' order. The forces balance.
pub type Verdict = held(List<Force>) | escapes(Motion)

// The first instant of a motion. The part of the shape that's at the origin has the velocity
// (x, y), and the shape turns counterclockwise at the rate `turn`, which is 1, 0 or -1.
pub type Motion {
  pub readonly x: Fraction,
  pub readonly y: Fraction,
  pub readonly turn: Fraction,

  // The same three numbers, each times `unit`.
  scaled: Triple,
  unit: Integer,
}
  claim stands_for(@x, @y, @turn, @scaled, @unit)
  // The turn is 1 or -1, or else it's a plain slide, and the larger of its x and y is.
  claim is_one(@turn)
    or (@turn.is_ratio(0, 1) and is_within_one(@x, @y) and (is_one(@x) or is_one(@y)))

pub Motion is Shown {
  fn text(self) -> Text {
    claim if @center() is some(pivot) {
      if @value().z > 0 {
        result == "turn counterclockwise about {pivot}"
      } else {
        result == "turn clockwise about {pivot}"
      }
    } else {
      result == "slide along ({@x}, {@y})"
    }

    center = @center() else return "slide along ({@x}, {@y})"
    "turn {if @turn.sign() > 0 { "counterclockwise" } else { "clockwise" }} about {center}"
  }
}

internal fn Motion.from_scaled(scaled: Triple) -> Motion {
  proved require not scaled.value().is_zero()
  claim result.value() == scaled.value()

  unit = if scaled.z.is_zero() { largest_part([scaled]) } else { scaled.z.abs() }
  Motion {
    x: Fraction.ratio(scaled.x, unit),
    y: Fraction.ratio(scaled.y, unit),
    turn: Fraction.ratio(scaled.z, unit),
    scaled,
    unit,
  }
}

// Returns the point that the shape turns about, or none if it slides without turning.
pub fn Motion.center(self) -> Point? {
  claim (result is none) == (@value().z == 0)
  claim if result is some(center) { meaning.velocity(@value(), center).is_zero() }

  proof fraction.ratio_keeps_sign(@turn, @value().z, @unit.value())
  x = try @y.neg().div(@turn)
  y = try @x.div(@turn)
  center = Point(x, y)
  proof {
    fraction.ratios_divide(@y.neg(), -@value().y, @turn, @value().z, @unit.value())
    fraction.ratios_divide(@x, @value().x, @turn, @value().z, @unit.value())
    fraction.equal_ratios(x, -@value().y, @value().z, center.value().x, center.value().z)
    fraction.equal_ratios(y, @value().x, @value().z, center.value().y, center.value().z)
  }

  center
}

// Returns the velocity of the part of the shape that's at this point.
pub fn Motion.velocity_at(self, point: Point) -> (Fraction, Fraction) {
  // This is the velocity that `check` proves presses into no contact, over a positive number.
  spec velocity = meaning.velocity(@value(), point)
  spec scale = @unit.value() * point.value().z
  claim result.0.is_ratio(velocity.x, scale) and result.1.is_ratio(velocity.y, scale)

  (left, up) = (@turn.mul(point.y()), @turn.mul(point.x()))
  (x, y) = (@x.sub(left), @y.add(up))
  proof {
    (motion, unit, at) = (@value(), @unit.value(), point.value())

    // Each term is written over `scale`, and then they're added.
    fraction.ratios_multiply(@turn, motion.z, unit, point.y(), at.y, at.z)
    fraction.ratios_multiply(@turn, motion.z, unit, point.x(), at.x, at.z)
    fraction.same_ratio(@x, motion.x, unit, motion.x * at.z, scale)
    fraction.same_ratio(@y, motion.y, unit, motion.y * at.z, scale)
    fraction.ratios_subtract(@x, motion.x * at.z, left, motion.z * at.y, scale)
    fraction.ratios_add(@y, motion.y * at.z, up, motion.z * at.x, scale)
  }

  (x, y)
}

// What a contact exerts on the shape. The torque is about the origin, and counterclockwise.
pub type Force {
  pub readonly x: Fraction,
  pub readonly y: Fraction,
  pub readonly torque: Fraction,

  // The same three numbers, each times `unit`, which all of a verdict's forces share.
  scaled: Triple,
  unit: Integer,
}
  claim stands_for(@x, @y, @torque, @scaled, @unit)

pub Force is Shown {
  fn text(self) -> Text { "({@x}, {@y})" }
}

internal fn Force.from_scaled(scaled: Triple, unit: Integer) -> Force {
  proved require unit.value() > 0
  claim result.value() == scaled.value() and result.unit == unit
  claim if reach(scaled) <= unit.value() { is_within_one(result.x, result.y) }
  claim if reach(scaled) == unit.value() { is_one(result.x) or is_one(result.y) }

  Force {
    x: Fraction.ratio(scaled.x, unit),
    y: Fraction.ratio(scaled.y, unit),
    torque: Fraction.ratio(scaled.z, unit),
    scaled,
    unit,
  }
}

internal fn judge(pins: [Pin]) -> Verdict {
  claim if result is :escapes(motion) { escape.is_best(pins, motion.value()) }
  claim if result is :held(forces) {
    are_exerted(pins, forces) and are_balanced(forces) and contact.are_tight(pins)
  }

  claim if result is :held(forces) { are_scaled(forces) }

  limits = contact.limits_of(pins)
  proof contact.limits_decide(pins, limits)
  match solver.solve(limits) {
    :free(motion) => :escapes(Motion.from_scaled(escape.best(pins, limits, motion)))
    :balanced(weights) => {
      proof first_pin_pushes(pins, limits, weights)
      forces = forces_of(limits, weights)
      proof mixes_are_exerted(pins, limits, weights, forces)
      proof mixes_add_up(limits, weights, forces, forces.size)
      :held(forces)
    }
  }
}

// Mixes each pin's two limits into one force. Only the forces' proportions matter, so they're
// scaled to make the largest x or y among them 1 or -1.
fn forces_of(limits: [Triple], weights: [Integer]) -> List<Force> {
  proved require weights.size == limits.size and has_a_push(limits, weights)
  claim result.size == limits.size / 2 and share_a_unit(result)
  claim are_mixes(limits, weights, result)
  claim are_scaled(result)

  mixes = List.filled_by(limits.size / 2, pin => {
    (left, right) = (2 * pin, 2 * pin + 1)
    limits[left].times(weights[left]).plus(limits[right].times(weights[right]))
  })

  unit = largest_part(mixes)
  forces = mixes.map(mix => Force.from_scaled(mix, unit))
  prove every at, force in forces { force.unit == unit and force.value() == mixes[at].value() }
  prove every force in forces { is_within_one(force.x, force.y) }
  prove every at, mix in mixes {
    if reach(mix) == unit.value() { is_one(forces[at].x) or is_one(forces[at].y) }
  }

  forces
}

// Returns the size of the largest x or y.
fn largest_part(vectors: [Triple]) -> Integer {
  claim result.value() >= 0
  claim every vector in vectors { reach(vector) <= result.value() }
  claim result.value() == 0 or any vector in vectors { reach(vector) == result.value() }

  var largest = Integer.from_int(0)
  for at, vector in vectors {
    invariant every earlier in vectors[..at] { reach(earlier) <= largest.value() }

    for size in [vector.x.abs(), vector.y.abs()] {
      if size.compare(largest) > 0 { largest = size }
    }
  }

  largest
}

// Whether three fractions are the parts of `scaled`, each divided by a positive unit.
spec fn stands_for(x: Fraction, y: Fraction, z: Fraction, scaled: Triple, unit: Integer) -> Bool {
  unit.value() > 0
    and x.is_ratio(scaled.x.value(), unit.value())
    and y.is_ratio(scaled.y.value(), unit.value())
    and z.is_ratio(scaled.z.value(), unit.value())
}

// Whether the fraction is 1 or -1.
spec fn is_one(part: Fraction) -> Bool { part.numerator.value().abs() == part.denominator.value() }

// Whether both fractions are from -1 to 1.
spec fn is_within_one(x: Fraction, y: Fraction) -> Bool {
  x.numerator.value().abs() <= x.denominator.value()
    and y.numerator.value().abs() <= y.denominator.value()
}

// Whether the largest x or y among the forces is 1 or -1.
internal spec fn are_scaled(forces: [Force]) -> Bool {
  (every force in forces { is_within_one(force.x, force.y) })
    and any force in forces { is_one(force.x) or is_one(force.y) }
}

internal spec fn Motion.value(self) -> Vector { @scaled.value() }

internal spec fn Force.value(self) -> Vector { @scaled.value() }

internal spec fn Force.unit_value(self) -> Int { @unit.value() }

// Whether each contact can exert its force, and the forces balance.
internal spec fn are_exerted_and_balanced(
  shape: Shape,
  contacts: [Contact],
  forces: [Force],
) -> Bool {
  forces.size == contacts.size and are_balanced(forces) and every at, touch in contacts {
    meaning.can_exert(touch, meaning.normal_at(shape, touch.at), forces[at].value())
  }
}

internal spec fn are_exerted(pins: [Pin], forces: [Force]) -> Bool {
  forces.size == pins.size and every at, pin in pins {
    meaning.can_exert(pin.contact, pin.normal.value(), forces[at].value())
  }
}

// Whether the forces add up to nothing, and so do their torques.
internal spec fn are_balanced(forces: [Force]) -> Bool {
  share_a_unit(forces)
    and forces.sum(force => force.value().x) == 0
    and forces.sum(force => force.value().y) == 0
    and forces.sum(force => force.value().z) == 0
}

spec fn share_a_unit(forces: [Force]) -> Bool {
  every force in forces { force.unit == forces[0].unit }
}
