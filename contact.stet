// Contacts, and the limits that each one puts on sliding and turning.
//
// A motion is a vector of the origin's velocity (x, y) and the rate of turning (z). A limit is a
// force (x, y) that a contact can exert, with its torque about the origin (z). Their dot product is
// the work that the force does, which is negative if the force resists the motion.

import big { Integer }
import ./fraction { Fraction }
import ./point { Point }
import ./shape { Shape }
import ./triple { Triple, Vector }

// A pin that touches the shape. It can push but not pull, and can drag along the edge with up to
// `friction` times the force of its push.
pub data Contact { at: Point, friction: Fraction = Fraction(0) }

// A contact that's refused: which of the caller's lists it's in, its position from 0, and why.
pub data BadContact { role: Role, position: Size, fault: Fault }

pub type Role = contact | candidate

pub table Fault     | description: Str {
  off_boundary      | "isn't on the shape's boundary"
  on_corner         | "is exactly on a corner"
  negative_friction | "has negative friction"
}

pub BadContact is Shown {
  fn text(self) -> Text { "{@role.name} {@position} {@fault.description}" }
}

// A contact that has been found on an edge. Its normal points into the shape.
internal type Pin { pub readonly contact: Contact, pub readonly normal: Triple }

// Finds each contact's edge, or fails with the first contact that's refused.
internal fn place(shape: Shape, contacts: [Contact], role: Role) -> List<Pin> fails BadContact {
  var pins = List<Pin>()
  for position, contact in contacts {
    pins.push(place_one(shape, contact) catch fault { fail BadContact { role, position, fault } })
  }

  pins
}

fn place_one(shape: Shape, contact: Contact) -> Pin fails Fault {
  // Two edges meet at a corner, so a pin there has no one direction to push in.
  if shape.corners.has(contact.at) { fail :on_corner }
  edge = shape.edges.first_where(edge => edge.has_inside(contact.at)) else fail :off_boundary
  if contact.friction.compare(Fraction(0)) < 0 { fail :negative_friction }

  left = Triple { x: edge.line.x, y: edge.line.y, z: Integer.from_int(0) }
  Pin { contact, normal: if shape.is_clockwise { left.neg() } else { left } }
}

// The two sides of the pin's friction cone. Every force that it can exert is a mix of these, and
// without friction they're the same.
internal fn Pin.limits(self) -> [Triple; 2] {
  friction = @contact.friction
  push = @normal.times(friction.denominator)
  drag = Triple(0, 0, 1).cross(@normal).times(friction.numerator)
  [@with_torque(push.plus(drag)), @with_torque(push.plus(drag.neg()))]
}

// Adds the torque of a force at this pin. All three parts are scaled up to keep them whole.
fn Pin.with_torque(self, force: Triple) -> Triple {
  at = @contact.at.scaled
  Triple { x: force.x.mul(at.z), y: force.y.mul(at.z), z: at.x.mul(force.y).sub(at.y.mul(force.x)) }
}

// The limits of the pin at position i are at 2i and 2i + 1.
internal fn limits_of(pins: [Pin]) -> List<Triple> {
  var limits = List<Triple>()
  for pin in pins { limits.extend(pin.limits()) }
  limits
}
