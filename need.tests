import ./contact { Contact }
import ./fraction { Fraction }
import ./load { Load, Push }
import ./point { Point }
import ./shape { Shape }
import ./support { RatedContact }

// Smooth pins of strength 1, 3 and 1 are under a square, and another of strength 1 is on its left.
fn needed_for(weight: Fraction, motion: Triple) -> List<Bool> {
  square = Shape([(0, 0), (4, 0), (4, 4), (0, 4)].map(((x, y)) => Point.whole(x, y)))
  rated = [(1, 0, 1), (2, 0, 3), (3, 0, 1), (0, 2, 1)].map(((x, y, strength)) => RatedContact {
    contact: Contact { at: Point.whole(x, y) },
    strength: Fraction(strength),
  })

  pins = contact.place(square, supporting.contacts_of(rated), :contact)
  push = Push { at: Point.whole(2, 2), x: Fraction(0), y: weight.neg() }
  shown_by(
    motion,
    supporting.rate(pins, rated, Fraction(1), :contact),
    Resultant(Load { pushes: [push] }),
  )
}

const down = Triple(0, -1, 0)

test "a pin is needed if the others are too weak, and not if they're just strong enough" {
  expect needed_for(Fraction(2), down) == [false, false, false, false]
  expect needed_for(Fraction(4), down) == [false, true, false, false]
  expect needed_for(Fraction(401, 100), down) == [true, true, true, false]
}

test "a motion that the load doesn't drive shows nothing" {
  motion = each(down.neg(), Triple(-1, 0, 0), Triple(0, 0, 0))
  expect needed_for(Fraction(5), motion) == [false, false, false, false]
}
