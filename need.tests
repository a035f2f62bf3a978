import ./fraction { Fraction }
import ./load { Load, Push }
import ./point { Point }
import ./tests/helpers/jigs { rated_at, square }
import ./tests/helpers/supports { supports_on }

// Smooth pins of strength 1, 3 and 1 are under a square, and another of strength 1 is on its left.
fn needed_for(weight: Fraction, motion: Triple) -> List<Bool> {
  var rated = rated_at([(1, 0), (2, 0), (3, 0), (0, 2)])
  rated[1].strength = Fraction(3)
  push = Push { at: Point.whole(2, 2), x: Fraction(0), y: weight.neg() }
  shown_by(motion, supports_on(square(), rated, Fraction(1)), Resultant(Load { pushes: [push] }))
}

const down = Triple(0, -1, 0)

test "a pin is needed if the others are too weak, and not if they're just strong enough" {
  expect needed_for(Fraction(2), down) == [false, false, false, false]
  expect needed_for(Fraction(4), down) == [false, true, false, false]
  expect needed_for(Fraction(401, 100), down) == [true, true, true, false]
}

test "a motion that the load doesn't drive shows nothing" {
  motion = each(down.neg(), Triple(-1, 0, 0), Triple(0, 0, 0))
  expect needed_for(Fraction(5), motion) == [false, false, false, false]
}
