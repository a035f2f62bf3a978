import ./point { Point }
import ./tests/helpers/jigs { polygon }
import ./tests/helpers/supports { supports_on }

// Rates contacts at the middle of the sloping edge of a right triangle.
fn on_slope(friction: Fraction, general: Int, own: [Int?], role: Role = :contact) -> List<Support> {
  touch = Contact { at: Point.whole(4, 2), friction }
  contacts =
    own.map(strength => RatedContact { contact: touch, strength: strength.map(n => Fraction(n)) })
  supports_on(polygon([(0, 0), (8, 0), (0, 4)]), contacts, Fraction(general), role)
}

fn extremes_of(support: Support) -> List<Text> {
  support.extremes.map(force => "({force.scaled.x}, {force.scaled.y}) / {force.unit}")
}

test "a pin has its own strength, or else the general one" {
  [general, own] = on_slope(Fraction(0), 6, [none, 1]) else panic("there are two")
  expect extremes_of(general) == ["(-2, -4) / 1", "(-2, -4) / 1"]
  expect extremes_of(own) == ["(-1, -2) / 3", "(-1, -2) / 3"]
}

test "each axis that's inside a friction cone gives another extreme" {
  expect extremes_of(on_slope(Fraction(1, 2), 7, [none])[0]) == ["(0, -7) / 1", "(-4, -3) / 1"]
  expect extremes_of(on_slope(Fraction(1), 4, [none])[0])[2..] == ["(0, -4) / 1"]
  expect extremes_of(on_slope(Fraction(3), 4, [none])[0])[2..] == ["(-4, 0) / 1", "(0, -4) / 1"]
}

test "the first strength of 0 or less is refused, and the general one comes first" {
  expect on_slope(Fraction(0), each(0, -1), [0]) fails :general
  expect on_slope(Fraction(0), 0, []) fails :general
  expect on_slope(Fraction(0), 1, [none, -1, 0]) fails :contact(1)
  expect on_slope(Fraction(0), 1, [5, 1, 0], :candidate) fails :candidate(2)
}

expect "{BadStrength.general}" == "the general strength is 0 or less"
expect "{BadStrength.contact(1)}" == "contact 1 has a strength of 0 or less"
expect "{BadStrength.candidate(2)}" == "candidate 2 has a strength of 0 or less"
