// The answer to whether some pins hold a shape, with its evidence.

import big { Integer }
import ./contact { Pin }
import ./fraction { Fraction }
import ./point { Point }
import ./solver
import ./triple { Triple, Vector }

// `held` has a force for each contact, in the contacts' order. The forces balance.
pub type Verdict = held(List<Force>) | escapes(Motion)

// The first instant of a motion. The part of the shape that's at the origin has the velocity
// (x, y), and the shape turns counterclockwise at the rate `turn`, which is 1, 0 or -1.
pub type Motion {
  pub readonly x: Fraction,
  pub readonly y: Fraction,
  pub readonly turn: Fraction,

  // The same three numbers, each times `unit`.
  scaled: Triple,
  unit: Integer,
}

pub Motion is Shown {
  fn text(self) -> Text {
    center = @center() else return "slide along ({@x}, {@y})"
    "turn {if @turn.sign() > 0 { "counterclockwise" } else { "clockwise" }} about {center}"
  }
}

internal fn Motion.from_scaled(scaled: Triple) -> Motion {
  unit = if scaled.z.is_zero() { largest_part([scaled]) } else { scaled.z.abs() }
  Motion {
    x: Fraction.ratio(scaled.x, unit),
    y: Fraction.ratio(scaled.y, unit),
    turn: Fraction.ratio(scaled.z, unit),
    scaled,
    unit,
  }
}

// Returns the point that the shape turns about, or none if it slides without turning.
pub fn Motion.center(self) -> Point? { Point(try @y.neg().div(@turn), try @x.div(@turn)) }

// Returns the velocity of the part of the shape that's at this point.
pub fn Motion.velocity_at(self, point: Point) -> (Fraction, Fraction) {
  (@x.sub(@turn.mul(point.y())), @y.add(@turn.mul(point.x())))
}

// What a contact exerts on the shape. The torque is about the origin, and counterclockwise.
pub type Force {
  pub readonly x: Fraction,
  pub readonly y: Fraction,
  pub readonly torque: Fraction,

  // The same three numbers, each times `unit`, which all of a verdict's forces share.
  scaled: Triple,
  unit: Integer,
}

pub Force is Shown {
  fn text(self) -> Text { "({@x}, {@y})" }
}

fn Force.from_scaled(scaled: Triple, unit: Integer) -> Force {
  Force {
    x: Fraction.ratio(scaled.x, unit),
    y: Fraction.ratio(scaled.y, unit),
    torque: Fraction.ratio(scaled.z, unit),
    scaled,
    unit,
  }
}

internal fn judge(pins: [Pin]) -> Verdict {
  limits = contact.limits_of(pins)
  match solver.solve(limits) {
    :free(motion) => :escapes(Motion.from_scaled(motion))
    :balanced(weights) => :held(forces_of(limits, weights))
  }
}

// Mixes each pin's two limits into one force. Only the forces' proportions matter, so they're
// scaled to make the largest x or y among them 1 or -1.
fn forces_of(limits: [Triple], weights: [Integer]) -> List<Force> {
  var mixes = List<Triple>()
  for pin in 0..limits.size / 2 {
    (left, right) = (2 * pin, 2 * pin + 1)
    mixes.push(limits[left].times(weights[left]).plus(limits[right].times(weights[right])))
  }

  unit = largest_part(mixes)
  mixes.map(mix => Force.from_scaled(mix, unit))
}

// Returns the size of the largest x or y.
fn largest_part(vectors: [Triple]) -> Integer {
  var largest = Integer.from_int(0)
  for vector in vectors {
    for size in [vector.x.abs(), vector.y.abs()] {
      if size.compare(largest) > 0 { largest = size }
    }
  }

  largest
}
