// The answers that come with a margin, and how it eases each pin's limits.
//
// A motion's speed is the greatest x or y, of either sign, among the velocities of the corners. So
// it slips just when one of those, times the margin, covers all of its presses. Each of them is
// linear in the motion, and can be added to the limits, which the solver then takes as usual.

part proofs/margin

import big { Integer }
import ./contact { Contact, Pin }
import ./fraction { Fraction }
import ./meaning
import ./point { Point }
import ./shape { Shape }
import ./solver
import ./triple { Triple, Vector }
import ./verdict { Force, Motion }

// `held` and `escapes` are as in a Verdict. `loose` has a motion that slips, where none escapes.
// That motion presses into some contact, but only within the margin.
pub type MarginVerdict = held(List<Force>) | loose(Motion) | escapes(Motion)

// `held` and `escapes` are as in a Choice. `loose` has a motion that slips past the contacts and
// all of the candidates together, where none escapes them.
pub type MarginChoice = held(List<Size>, List<Force>) | loose(Motion) | escapes(Motion)

// Why a margin is refused.
pub type BadMargin = negative

pub BadMargin is Shown {
  fn text(self) -> Text { "the margin is negative" }
}

// The margin times one corner's velocity along (x, y), which is a step along an axis.
internal type Allowance { margin: Fraction, corner: Point, x: Int, y: Int }

// A point's velocity along x only depends on its y, and the other way around. So however many
// corners there are, the fastest is at one of the shape's four extremes.
internal fn allowances(shape: Shape, margin: Fraction) -> List<Allowance> {
  claim are_of(shape, margin, result)

  (left, right) = (furthest(shape.corners, -1, 0), furthest(shape.corners, 1, 0))
  (bottom, top) = (furthest(shape.corners, 0, -1), furthest(shape.corners, 0, 1))
  all: List<Allowance> = [
    Allowance { margin, corner: bottom, x: 1, y: 0 },
    Allowance { margin, corner: top, x: 1, y: 0 },
    Allowance { margin, corner: bottom, x: -1, y: 0 },
    Allowance { margin, corner: top, x: -1, y: 0 },
    Allowance { margin, corner: left, x: 0, y: 1 },
    Allowance { margin, corner: right, x: 0, y: 1 },
    Allowance { margin, corner: left, x: 0, y: -1 },
    Allowance { margin, corner: right, x: 0, y: -1 },
  ]

  prove every corner in shape.corners {
    every motion: Vector {
      any allowance in all { allowance.keeps_up(corner, motion) }
    }
  } by {
    an_end_keeps_up(all[0], all[1], corner, motion)
    an_end_keeps_up(all[2], all[3], corner, motion)
    an_end_keeps_up(all[4], all[5], corner, motion)
    an_end_keeps_up(all[6], all[7], corner, motion)
  }

  all
}

// Returns a corner that's furthest along (x, y).
fn furthest(corners: [Point], x: Int, y: Int) -> Point {
  proved require not corners.is_empty()
  claim corners.has(result) and every corner in corners { not is_further(corner, result, x, y) }

  toward = Triple(x, y, 0)
  var best = 0
  for at, corner in corners {
    invariant every earlier in corners[..at] { not is_further(earlier, corners[best], x, y) }

    if corners[best].direction_to(corner).side(toward) > 0 {
      prove every earlier in corners[..at] { not is_further(earlier, corner, x, y) } by {
        further_is_ordered(corner, corners[best], earlier, x, y)
      }

      best = at
    }
  }

  corners[best]
}

// The pins' limits, each of which now lets the shape press into its pin by the allowance.
internal fn Allowance.ease(self, pins: [Pin], limits: [Triple]) -> List<Triple> {
  proved require contact.are_limits(pins, limits)
  claim every motion: Vector { solver.is_free(result, motion) == @lets_slip(pins, motion) }

  // For a given motion, the allowance is its dot product with `rate`, divided by `scale`.
  rate = @corner.exerting(Integer.from_int(@x), Integer.from_int(@y)).times(@margin.numerator)
  scale = @margin.denominator.mul(@corner.scaled.z)
  eased =
    List.filled_by(limits.size, at => limits[at].times(scale).plus(rate.times(pins[at / 2].unit())))
  proof eased_limits_decide(self, pins, rate.value(), eased)
  eased
}

// The corner's velocity along (x, y), times the corner's denominator.
spec fn Allowance.pace(self, corner: Point, motion: Vector) -> Int {
  velocity = meaning.velocity(motion, corner)
  @x * velocity.x + @y * velocity.y
}

// Whether the motion's press on the pin is within the allowance.
internal spec fn Allowance.covers(self, pin: Pin, motion: Vector) -> Bool {
  opaque
  pin.press(motion) * (@margin.bottom() * @corner.value().z)
    <= @margin.top() * @pace(@corner, motion) * pin.unit_value()
}

internal spec fn Allowance.lets_slip(self, pins: [Pin], motion: Vector) -> Bool {
  not motion.is_zero() and every pin in pins { @covers(pin, motion) }
}

internal spec fn slips(pins: [Pin], allowances: [Allowance], motion: Vector) -> Bool {
  any allowance in allowances { allowance.lets_slip(pins, motion) }
}

internal spec fn are_firm(pins: [Pin], allowances: [Allowance]) -> Bool {
  every motion: Vector { not slips(pins, allowances, motion) }
}

// Whether the greatest of these allowances is always the margin times the motion's speed.
internal spec fn are_of(shape: Shape, margin: Fraction, allowances: [Allowance]) -> Bool {
  (every allowance in allowances {
    allowance.margin == margin and shape.corners.has(allowance.corner) and allowance.is_on_an_axis()
  })
    and every corner in shape.corners {
      every motion: Vector {
        any allowance in allowances { allowance.keeps_up(corner, motion) }
      }
    }
}
