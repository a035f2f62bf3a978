import ./tests/helpers/jigs { polygon }

// An L, with a straight corner at (2, 0).
fn bracket(is_reversed: Bool = false) -> Shape {
  corners: List<(Int, Int)> = [(0, 0), (2, 0), (4, 0), (4, 2), (2, 2), (2, 4), (0, 4)]
  polygon(if is_reversed { corners.reversed() } else { corners })
}

fn at(x: Int, y: Int, friction: Fraction = Fraction(0)) -> Contact {
  Contact { at: Point.whole(x, y), friction }
}

test "a pin pushes into the shape, whichever way the corners go around" {
  pins = place(bracket(each(false, true)), [at(1, 0), at(2, 3)], :contact)
  up = Triple(0, 2, 2)
  left = Triple(-2, 0, 6)
  expect limits_of(pins) == [up, up, left, left]
}

test "friction spreads a pin's push into a cone" {
  pins = place(bracket(), [at(3, 2, Fraction(1, 2))], :contact)
  expect limits_of(pins) == [Triple(2, -4, -16), Triple(-2, -4, -8)]
}

test "a contact on any kind of corner is refused" {
  expect place_one(bracket(), each(at(0, 0), at(2, 2), at(2, 0))) fails :on_corner
}

test "a contact inside, outside or beyond the end of an edge is refused" {
  expect place_one(bracket(), each(at(1, 1), at(3, 3), at(5, 0), at(1, 2))) fails :off_boundary
}

test "there's no tolerance, at an edge or at a corner" {
  tiny = Fraction(1, 1 << 62).mul(Fraction(1, 1 << 62))
  expect place_one(bracket(), Contact { at: Point(Fraction(1), tiny) }) fails :off_boundary
  expect place_one(bracket(), Contact { at: Point(tiny, Fraction(0)) }).normal.y.sign() == 1
}

test "a refusal names the first bad contact" {
  contacts = [at(1, 0), at(3, 0, Fraction(-1, 9)), at(0, 0)]
  refusal = BadContact { role: :candidate, position: 1, fault: :negative_friction }
  expect place(bracket(), contacts, :candidate) fails BadContact {
    position: 1,
    fault: :negative_friction,
    role: :candidate,
  }

  expect "{refusal}" == "candidate 1 has negative friction"
  expect "{BadContact { role: :contact, position: 0, fault: :off_boundary }}"
    == "contact 0 isn't on the shape's boundary"
}
