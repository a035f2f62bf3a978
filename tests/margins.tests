// Tries margins on jigs whose answers were worked out by hand.

import pins { BadContact, BadMargin, Contact, Fraction, Point, Shape }

type Written = (Str, Str)

const percent = Fraction(1, 100)

fn point(written: Written) -> Point {
  [x, y] = [written.0, written.1].filter_map(part => Fraction.parse(part))
    else panic("a point has two numbers")
  Point(x, y)
}

fn rectangle(width: Int, height: Int) -> Shape {
  Shape([(0, 0), (width, 0), (width, height), (0, height)].map(((x, y)) => Point.whole(x, y)))
}

fn contacts_at(points: [(Int, Int)], friction: Fraction = Fraction(0)) -> List<Contact> {
  points.map(((x, y)) => Contact { at: Point.whole(x, y), friction })
}

// A 60 by 20 plate that's turned by 10° and rounded, which makes its long sides a slight wedge.
fn tilted_plate() -> Shape {
  corners = [("0", "0"), ("59.088", "10.419"), ("55.616", "30.115"), ("-3.473", "19.696")]
  Shape(corners.map(corner => point(corner)))
}

fn quarters(shape: Shape) -> List<Contact> {
  List.filled_by(3 * shape.corners.size, position => Contact {
    at: shape.point_on_edge(position / 3, Fraction(position % 3 + 1, 4))
      else panic("that's inside an edge"),
  })
}

test "a plate that's only wedged by rounding is loose" {
  plate = tilted_plate()
  contacts = [2, 6, 8, 9].map(position => quarters(plate)[position])
  expect pins.check_with_margin(plate, contacts, Fraction(0)) is :held(_)
  expect pins.check_with_margin(plate, contacts, percent) is :loose(_)
}

test "a tilted plate gets a pin on each end, and is loose if one end has no candidate" {
  plate = tilted_plate()
  candidates = quarters(plate)
  expect pins.choose_with_margin(plate, [], candidates, percent) is :held(chosen, _)
    and chosen.any(at => 3 <= at <= 5)
    and chosen.any(at => 9 <= at <= 11)
  expect pins.choose_with_margin(plate, [], candidates[..3] + candidates[6..], percent) is :loose(_)
}

test "without a margin, the tilted plate keeps its picks" {
  plate = tilted_plate()
  expect pins.choose(plate, [], quarters(plate)) is :held(chosen, _) and chosen == [2, 6, 8, 9]
}

test "a motion whose greatest press ties with the margin slips" {
  plate = rectangle(100, 60)
  contacts = contacts_at([(20, 0), (80, 0), (0, 30), (50, 60), (100, 30)])
  expect pins.check_with_margin(plate, contacts, Fraction(23, 100)) is :held(_)
  expect pins.check_with_margin(plate, contacts, Fraction(3, 13)) is :loose(_)
}

test "friction counts toward a press" {
  fingers = contacts_at([(1, 0), (2, 4)], Fraction(3, 10))
  expect pins.check_with_margin(rectangle(4, 4), fingers, Fraction(1, 41)) is :held(_)
  expect pins.check_with_margin(rectangle(4, 4), fingers, Fraction(1, 40)) is :loose(_)
}

// These are a hair from the middles of a 100 by 60 plate's edges, so they only just stop its turns.
fn near_middles() -> List<Contact> {
  points = [("49.999", "0"), ("100", "30.001"), ("50.001", "60"), ("0", "29.999")]
  points.map(written => Contact { at: point(written) })
}

test "contacts that only just hold get more pins" {
  (plate, candidates) = (rectangle(100, 60), contacts_at([(20, 0), (50, 60), (80, 0)]))
  expect pins.choose_with_margin(plate, near_middles(), candidates, Fraction(0)) is :held(picks, _)
    and picks.is_empty()
  expect pins.choose_with_margin(plate, near_middles(), candidates, percent) is :held(picks, forces)
    and picks == [0, 2]
    and forces.size == 6
}

test "a slip is blocked by the candidate with the greatest press, or the earliest of a tie" {
  candidates = contacts_at([(30, 0), (10, 0), (10, 0), (70, 0), (90, 0), (80, 0)])
  expect pins.choose_with_margin(rectangle(100, 60), near_middles(), candidates, percent)
      is :held(picks, _)
    and picks == [1, 4]
}

test "a negative margin is refused before a bad contact, and that before a bad candidate" {
  (plate, corner) = (rectangle(100, 60), contacts_at([(0, 0)]))
  contacts = near_middles() + corner
  for listed in [near_middles(), contacts] {
    expect pins.check_with_margin(plate, listed, percent.neg()) fails BadMargin.negative
    expect pins.choose_with_margin(plate, listed, corner, percent.neg()) fails BadMargin.negative
  }

  expect pins.check_with_margin(plate, contacts, percent) fails BadContact { position: 4, .. }
  expect pins.choose_with_margin(plate, contacts, corner, percent) fails BadContact {
    role: :contact,
    position: 4,
    fault: :on_corner,
  }

  expect "{BadMargin.negative}" == "the margin is negative"
}

test "with a margin too, a square slides out of its open side" {
  sides = [(2, 0), (2, 4), (0, 2)]
  first = each(0..3)
  rotated = sides[first..] + sides[..first]
  contacts = contacts_at(if each(false, true) { rotated.reversed() } else { rotated })
  square = rectangle(4, 4)
  expect pins.check_with_margin(square, contacts, percent) is :escapes(motion)
    and "{motion}" == "slide along (1, 0)"
  expect pins.choose_with_margin(square, contacts[..1], contacts[1..], percent) is :escapes(motion)
    and "{motion}" == "slide along (1, 0)"
}
