// Carries the model's jigs over to the package's types, and measures what comes back.

import ./model { Pair, Pull, Touch }
import ../../pins { Contact, Fraction, Load, Motion, Point, Push }

// The package gets the model's points shrunk and moved, which changes no verdict, so that their
// coordinates have a mix of denominators.
pub fn point_of(pair: Pair) -> Point { point_over(pair, 1) }

// The same, for the model's point at `pair / unit`.
pub fn point_over(pair: Pair, unit: Int) -> Point {
  (x, y) = (Fraction(pair.0, 12 * unit), Fraction(pair.1, 12 * unit))
  Point(x.add(Fraction(1, 7)), y.sub(Fraction(5, 2)))
}

pub fn contact_of(touch: Touch) -> Contact {
  Contact { at: point_of(touch.at), friction: Fraction(touch.quarters, 4) }
}

// Forces keep their size, so a torque shrinks with the points.
pub fn load_of(pull: Pull) -> Load {
  pushes =
    pull.pushes.map(((at, (x, y))) => Push { at: point_of(at), x: Fraction(x), y: Fraction(y) })
  Load { pushes, torque: Fraction(pull.torque, 12) }
}

// Whether a vector points into the shape, at least steeply enough for the contact's friction.
pub fn is_in_cone(corners: [Pair], touch: Touch, x: Fraction, y: Fraction, cone: Cone) -> Bool {
  normal = model.inward(corners, touch)
  inward = x.mul(Fraction(normal.0)).add(y.mul(Fraction(normal.1)))
  along = x.mul(Fraction(normal.1)).sub(y.mul(Fraction(normal.0)))
  friction = Fraction(touch.quarters, 4)
  [along, along.neg()].all(sideways => match cone {
    :force => inward.sign() > 0 and sideways.compare(inward.mul(friction)) <= 0
    :velocity => inward.compare(sideways.mul(friction)) >= 0
  })
}

pub type Cone = force | velocity

// The square of the speed at which the shape moves into a contact, or minus that if it's leaving.
pub fn pressing(corners: [Pair], touch: Touch, motion: Motion) -> Fraction {
  normal = model.inward(corners, touch)
  (x, y) = motion.velocity_at(point_of(touch.at))
  leaving = x.mul(Fraction(normal.0)).add(y.mul(Fraction(normal.1)))
  leaving.mul(leaving).mul(Fraction(-leaving.sign(), model.dot(normal, normal)))
}

pub fn kind_of(corners: [Pair], touches: [Touch], motion: Motion) -> model.Escape {
  if motion.turn.sign() == 0 { return :slide }
  is_clear = touches.all(touch => pressing(corners, touch, motion).sign() < 0)
  if is_clear { :clear_turn } else { :grazing_turn }
}

pub fn magnitude(number: Fraction) -> Fraction { number.mul(Fraction(number.sign())) }
