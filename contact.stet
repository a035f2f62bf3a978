// Contacts, and the limits that each one puts on sliding and turning.
//
// A motion is a vector of the origin's velocity (x, y) and the rate of turning (z). A limit is a
// force (x, y) that a contact can exert, with its torque about the origin (z). Their dot product is
// the work that the force does, which is negative if the force resists the motion.

part proofs/contact

import big { Integer }
import ./fraction { Fraction }
import ./meaning
import ./outline
import ./plane
import ./point { Point }
import ./shape { Shape }
import ./solver
import ./triple { Triple, Vector }

// A pin that touches the shape. It can push but not pull, and can drag along the edge with up to
// `friction` times the force of its push.
pub data Contact { at: Point, friction: Fraction = Fraction(0) }

// A contact that's refused: which of the caller's lists it's in, its position from 0, and why.
pub data BadContact { role: Role, position: Size, fault: Fault }

pub type Role = contact | candidate

pub table Fault     | description: Str {
  off_boundary      | "isn't on the shape's boundary"
  on_corner         | "is exactly on a corner"
  negative_friction | "has negative friction"
}

pub BadContact is Shown {
  fn text(self) -> Text { "{@role.name} {@position} {@fault.description}" }
}

// A contact that has been found on an edge. Its normal points into the shape.
internal type Pin { pub readonly contact: Contact, pub readonly normal: Triple }
  claim @normal.z.value() == 0 and not @normal.value().is_zero()
  claim @contact.friction.numerator.value() >= 0

// Finds each contact's edge, or fails with the first contact that's refused.
internal fn place(shape: Shape, contacts: [Contact], role: Role) -> List<Pin> fails BadContact {
  claim succeeds == meaning.are_accepted(shape, contacts)
  claim if succeeds { are_placed(shape, contacts, result) }
  claim if fails BadContact(refusal) { meaning.names_first_bad(refusal, role, shape, contacts) }

  edges = shape.find_edges(contacts.map(contact => contact.at))
  var pins = List<Pin>()
  for position, contact in contacts {
    pin = place_one(shape, contact, edges[position]) catch fault {
      fail BadContact { role, position, fault }
    }

    pins.push(pin)
  }

  pins
}

// `found` is the contact's edge, if that's known. If not, every corner and edge is tried, so a
// refusal doesn't rest on the quick search, whose sort isn't proved.
fn place_one(shape: Shape, contact: Contact, found: Size? = none) -> Pin fails Fault {
  proved require if found is some(edge) { shape.is_inside_edge(edge, contact.at) }
  claim if meaning.fault_of(shape, contact) is some(fault) {
    fails Fault(actual) and actual == fault
  } else {
    succeeds
  }

  claim if succeeds { result.contact == contact and result.is_on(shape) }

  if found is some(edge) {
    proof edge_is_the_only_one(shape, edge, contact.at)
  }

  // Two edges meet at a corner, so a pin there has no one direction to push in.
  if found is none and shape.corners.has(contact.at) { fail :on_corner }
  position =
    found else shape.edges.find_where(edge => edge.has_inside(contact.at)) else fail :off_boundary
  edge = shape.edges[position]
  if contact.friction.compare(Fraction(0)) < 0 { fail :negative_friction }

  proof has_a_direction(edge.from, edge.to, contact.at)
  left = Triple { x: edge.line.x, y: edge.line.y, z: Integer.from_int(0) }
  Pin { contact, normal: if shape.is_clockwise { left.neg() } else { left } }
}

// One side of the pin's friction cone, where `side` is 1 or -1. Every force that the pin can exert
// is a mix of the two sides, and without friction they're the same.
internal fn Pin.limit(self, side: Int) -> Triple {
  claim result.value() == @limit_value(side)

  push = @contact.friction.denominator
  drag = @contact.friction.numerator.mul_int(side)
  x = @normal.x.mul(push).sub(@normal.y.mul(drag))
  y = @normal.y.mul(push).add(@normal.x.mul(drag))
  @contact.at.exerting(x, y)
}

// A force straight into the shape, with its torque.
internal fn Pin.push(self) -> Triple {
  claim every motion: Vector { result.value().dot(motion) == @parting(motion) } by {
    unfold @parting(motion)
  }

  @contact.at.exerting(@normal.x, @normal.y)
}

// What the pin's limits would be divided by, if its normal had size 1 and they weren't kept whole.
internal fn Pin.unit(self) -> Integer {
  claim result.value() == @unit_value()

  (x, y) = (@normal.x.abs(), @normal.y.abs())
  size = if x.compare(y) > 0 { x } else { y }
  size.mul(@contact.friction.denominator).mul(@contact.at.scaled.z)
}

// The limits of the pin at position i are at 2i and 2i + 1.
internal fn limits_of(pins: [Pin]) -> List<Triple> {
  claim are_limits(pins, result)

  var limits = List<Triple>()
  for pin in pins {
    limits.push(pin.limit(1))
    limits.push(pin.limit(-1))
  }

  limits
}

internal spec fn Pin.is_on(self, shape: Shape) -> Bool {
  @normal.value() == meaning.normal_at(shape, @contact.at)
}

internal spec fn are_placed(shape: Shape, contacts: [Contact], pins: [Pin]) -> Bool {
  pins.size == contacts.size
    and every at, pin in pins { pin.contact == contacts[at] and pin.is_on(shape) }
}

internal spec fn Pin.allows(self, motion: Vector) -> Bool {
  opaque
  meaning.allows(@contact, @normal.value(), motion)
}

// How fast the shape moves away from the pin, times a positive number.
internal spec fn Pin.parting(self, motion: Vector) -> Int {
  opaque
  @normal.value().dot(meaning.velocity(motion, @contact.at))
}

// The motion's press on the pin, times its unit.
internal spec fn Pin.press(self, motion: Vector) -> Int {
  opaque
  moving = meaning.velocity(motion, @contact.at)
  -@normal.value().dot(moving) * @contact.friction.bottom()
    + @normal.value().cross(moving).z.abs() * @contact.friction.top()
}

internal spec fn Pin.unit_value(self) -> Int {
  opaque
  meaning.size(@normal.value()) * @contact.friction.bottom() * @contact.at.value().z
}

internal spec fn Pin.limit_value(self, side: Int) -> Vector {
  opaque
  at = @contact.at.value()
  normal = @normal.value()
  push = @contact.friction.denominator.value()
  drag = @contact.friction.numerator.value() * side
  x = normal.x * push - normal.y * drag
  y = normal.y * push + normal.x * drag
  Vector { x: x * at.z, y: y * at.z, z: at.x * y - at.y * x }
}

internal spec fn are_limits(pins: [Pin], limits: [Triple]) -> Bool {
  limits.size == 2 * pins.size and every at, pin in pins {
    limits[2 * at].value() == pin.limit_value(1)
      and limits[2 * at + 1].value() == pin.limit_value(-1)
  }
}

internal spec fn is_free(pins: [Pin], motion: Vector) -> Bool {
  not motion.is_zero() and every pin in pins { pin.allows(motion) }
}

internal spec fn are_tight(pins: [Pin]) -> Bool {
  every motion: Vector { not is_free(pins, motion) }
}
