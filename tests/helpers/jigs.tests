// Short ways for a test to write out a shape, its contacts and its loads.

import ../../pins { Contact, Fraction, Load, Point, Push, RatedContact, Shape }
import ./model { Pair }

pub const percent = Fraction(1, 100)

pub fn number(text: Str) -> Fraction { Fraction.parse(text.trim()) else panic("that's a number") }

// Reads points that are written as "0 0, 1.5 2".
pub fn parse_points(text: Str) -> List<Point> {
  text.split(',').map(pair => {
    (x, some(y)) = pair.trim().cut(' ') else panic("a point has two numbers")
    Point(number(x), number(y))
  })
}

pub fn polygon(corners: [Pair]) -> Shape { Shape(corners.map(((x, y)) => Point.whole(x, y))) }

pub fn square(side: Int = 4) -> Shape { polygon([(0, 0), (side, 0), (side, side), (0, side)]) }

pub fn plate() -> Shape { polygon([(0, 0), (100, 0), (100, 60), (0, 60)]) }

// A 60 by 20 plate that's turned by 10° and rounded, which makes its long sides a slight wedge.
pub fn tilted_plate() -> Shape {
  Shape(parse_points("0 0, 59.088 10.419, 55.616 30.115, -3.473 19.696"))
}

pub fn contacts_at(points: [Pair], friction: Fraction = Fraction(0)) -> List<Contact> {
  points.map(((x, y)) => Contact { at: Point.whole(x, y), friction })
}

pub fn parse_contacts(text: Str, friction: Fraction = Fraction(0)) -> List<Contact> {
  parse_points(text).map(at => Contact { at, friction })
}

// Contacts at a quarter, a half and three quarters of the way along each edge.
pub fn quarters(shape: Shape) -> List<Contact> {
  List.filled_by(3 * shape.corners.size, position => Contact {
    at: shape.point_on_edge(position / 3, Fraction(position % 3 + 1, 4))
      else panic("that's inside an edge"),
  })
}

pub fn as_rated(contacts: [Contact], strength: Fraction? = none) -> List<RatedContact> {
  contacts.map(contact => RatedContact { contact, strength })
}

pub fn rated_at(points: [Pair], friction: Fraction = Fraction(0)) -> List<RatedContact> {
  as_rated(contacts_at(points, friction))
}

pub fn push(force: Pair, at: Pair) -> Push {
  Push { at: Point.whole(at.0, at.1), x: Fraction(force.0), y: Fraction(force.1) }
}

pub fn pushing(force: Pair, at: Pair) -> Load { Load { pushes: [push(force, at)] } }
