// Snaps measured contacts whose nearest points were worked out by hand.

import pins { BadContact, BadSnap, BadStrength, BadTolerance, Fraction, Load, RatedContact, Shape }
import ./helpers/jigs {
  as_rated, number, parse_contacts, parse_points, plate, pushing, tilted_plate,
}

const hundredth = Fraction(1, 100)

fn bracket() -> Shape { Shape(parse_points("0 0, 60 0, 60 20, 20 20, 20 40, 0 40")) }

test "contacts inside and outside a sloping edge move exactly onto it, and keep their friction" {
  triangle = Shape(parse_points("0 0, 30 0, 0 10"))
  friction = each(Fraction(0), Fraction(3, 10))
  measured = parse_contacts("10 6.667", friction) + parse_contacts("10 6.666")
  moved = pins.snap(triangle, measured, hundredth)
  expect moved == parse_contacts("9.9999 6.6667", friction) + parse_contacts("10.0002 6.6666")
  expect pins.check(triangle, moved) is :escapes(_)
  expect pins.check(triangle, [measured[each(0, 1)]]) fails BadContact { fault: :off_boundary, .. }
}

test "a contact may move by exactly the tolerance, in a straight line, but no more" {
  triangle = Shape(parse_points("0 0, 40 0, 0 30"))
  measured = parse_contacts("20.03 15.04")
  expect pins.snap(triangle, measured, number("0.05")) == parse_contacts("20 15")
  expect pins.snap(triangle, measured, number("0.049")) fails BadSnap {
    position: 0,
    fault: :too_far,
  }
}

test "a contact in the middle of a strip moves to the lower-numbered face" {
  measured = parse_contacts("50 1, 50 1.5")
  expect pins.snap(Shape(parse_points("0 0, 100 0, 100 2, 0 2")), measured, Fraction(5))
    == parse_contacts("50 0, 50 2")
  expect pins.snap(Shape(parse_points("100 2, 0 2, 0 0, 100 0")), measured, Fraction(5))
    == parse_contacts("50 2, 50 2")
}

test "a contact in a narrow slot moves to the nearer wall, unless the tolerance is too tight" {
  slotted = Shape(parse_points("0 0, 100 0, 100 60, 50.01 60, 50.01 30, 50 30, 50 60, 0 60"))
  expect pins.snap(slotted, parse_contacts("50.006 45"), hundredth) == parse_contacts("50.01 45")
  expect pins.snap(slotted, parse_contacts("50.002 45"), number("0.003")) == parse_contacts("50 45")
  expect pins.snap(slotted, parse_contacts("50.006 45"), number("0.003")) fails BadSnap {
    position: 0,
    fault: :too_far,
  }
}

test "a contact that's in line with an edge, but far beyond its end, is too far" {
  expect pins.snap(
    bracket(),
    parse_contacts("30 20.001, 8 20.001, 30 -5"),
    hundredth,
  ) fails BadSnap { position: 1, fault: :too_far }
}

test "contacts that were measured on a tilted plate can be checked, and a candidate chosen" {
  tilted = tilted_plate()
  measured = parse_contacts("44.316 7.814, 40.844 27.510, 11.299 22.301, -2.605 14.772")
  contacts = pins.snap(tilted, measured, number("0.001"))
  candidates = pins.snap(tilted, parse_contacts("57.352 20.267"), number("0.001"))
  expect contacts.size == 4 and candidates == parse_contacts("57.352 20.267")
  expect pins.check_with_margin(tilted, contacts, hundredth) is :loose(_)
  expect pins.choose_with_margin(tilted, contacts, candidates, hundredth) is :held(chosen, _)
    and chosen == [0]
}

test "at a tolerance of 0, only a contact that's already on the outline comes back" {
  exact = parse_contacts("20 0", Fraction(each(0, -1)))
  expect pins.snap(plate(), exact, Fraction(0)) == exact
  expect pins.snap(plate(), [], Fraction(0)).is_empty()
  expect pins.snap(plate(), parse_contacts("20 0.001"), Fraction(0)) fails BadSnap {
    position: 0,
    fault: :too_far,
  }
}

test "a negative tolerance is refused before any contact" {
  contacts = parse_contacts("50 30")[..each(0, 1)]
  expect pins.snap(plate(), contacts, Fraction(-1)) fails BadTolerance.negative
}

test "a contact that would land on a corner is refused, unless it's too far anyway" {
  near = parse_contacts(each("0 0", "-0.003 -0.004", "60 20.005", "19.999 19.999"))
  far = parse_contacts("-3 -4")
  expect pins.snap(bracket(), parse_contacts("30 0") + near + far, hundredth) fails BadSnap {
    position: 1,
    fault: :nearest_to_corner,
  }

  expect pins.snap(bracket(), far + near, hundredth) fails BadSnap { position: 0, fault: :too_far }
}

test "an outline that ends on its first corner snaps like any other, on its closing edge too" {
  closed = Shape(parse_points("0 0, 100 0, 100 60, 0 60, 0 0"))
  expect pins.snap(closed, parse_contacts("-0.004 30"), hundredth) == parse_contacts("0 30")
  expect pins.snap(closed, parse_contacts("-0.004 30, -0.003 -0.004"), hundredth) fails BadSnap {
    position: 1,
    fault: :nearest_to_corner,
  }
}

test "a contact is refused at a corner that the outline runs straight through, but not beside it" {
  wedge = Shape(parse_points("0 0, 5 0, 10 0, 0 10"))
  expect pins.snap(wedge, parse_contacts("4.999 0.002, 0.001 0.002"), hundredth)
    == parse_contacts("4.999 0, 0 0.002")
  expect pins.snap(wedge, parse_contacts("5 0.002"), hundredth) fails BadSnap {
    position: 0,
    fault: :nearest_to_corner,
  }
}

test "when a corner ties with a point inside an edge, the lowest-numbered edge decides" {
  // The notch's tip at (5, 2) and the base at (5, 0) are both 1 away.
  measured = parse_contacts("5 1")
  expect pins.snap(Shape(parse_points("0 0, 10 0, 10 9, 5 2, 0 9")), measured, Fraction(1))
    == parse_contacts("5 0")
  tip_first = Shape(parse_points(each("5 2, 0 9, 0 0, 10 0, 10 9", "10 9, 5 2, 0 9, 0 0, 10 0")))
  expect pins.snap(tip_first, measured, Fraction(1)) fails BadSnap {
    position: 0,
    fault: :nearest_to_corner,
  }
}

fn parse_rated(text: Str, strength: Fraction? = none) -> List<RatedContact> {
  as_rated(parse_contacts(text), strength)
}

test "contacts keep their own strengths, and bear a load once they're moved" {
  measured = parse_rated("20 -0.004", Fraction(50)) + parse_rated("80 0.003, 0 30")
  moved = pins.snap_rated(plate(), measured, hundredth)
  expect moved == parse_rated("20 0", Fraction(50)) + parse_rated("80 0, 0 30")
  weight = pushing((0, -100), (50, 30))
  expect pins.check_load(plate(), moved, Fraction(100), weight) is :borne(balance)
    and balance.usage == Fraction(1)
}

test "a bad strength is kept, for checking to refuse" {
  strength = Fraction(each(0, -1))
  moved = pins.snap_rated(plate(), parse_rated("20 0.001", strength), hundredth)
  expect moved == parse_rated("20 0", strength)
  expect pins.check_load(plate(), moved, Fraction(1), Load {}) fails BadStrength.contact(0)
}

test "contacts with strengths are refused just as plain ones are" {
  measured = parse_rated("20 0.001, 50 30")
  expect pins.snap_rated(plate(), measured, hundredth) fails BadSnap {
    position: 1,
    fault: :too_far,
  }

  expect pins.snap_rated(plate(), measured[..each(0, 2)], Fraction(-1)) fails BadTolerance.negative
}

test "a refusal says which contact it was, and why" {
  expect "{BadTolerance.negative}" == "the tolerance is negative"
  expect "{BadSnap { position: 1, fault: :too_far }}"
    == "contact 1 is farther from the outline than the tolerance"
  expect "{BadSnap { position: 0, fault: :nearest_to_corner }}"
    == "contact 0 would land exactly on a corner"
}
