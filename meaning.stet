// What the package's claims mean, in terms of velocities and forces. None of this is compiled.
//
// Lengths here are scaled by positive denominators to keep them whole, which changes no sign. A
// Vector's numbers have no limit, so "every motion: Vector" covers every direction that fractions
// can express.

import ./contact { BadContact, Contact, Fault, Role }
import ./fraction { Fraction }
import ./load { Load, Push }
import ./plane
import ./point { Point }
import ./shape { Shape }
import ./snapping { BadSnap, SnapFault }
import ./support { BadStrength, RatedContact }
import ./triple { Vector }

// Why a contact has to be refused, if it does.
internal spec fn fault_of(shape: Shape, contact: Contact) -> Fault? {
  if shape.corners.has(contact.at) { return :on_corner }
  if not shape.edges.any(edge => contact.at.is_between(edge.from, edge.to)) { return :off_boundary }
  if contact.friction.numerator.value() < 0 { :negative_friction } else { none }
}

internal spec fn are_accepted(shape: Shape, contacts: [Contact]) -> Bool {
  every contact in contacts { fault_of(shape, contact) is none }
}

// Whether the refusal names the first bad one of these contacts, and says what's wrong with it.
internal spec fn names_first_bad(
  refusal: BadContact,
  role: Role,
  shape: Shape,
  contacts: [Contact],
) -> Bool {
  refusal.role == role
    and refusal.position < contacts.size
    and fault_of(shape, contacts[refusal.position]) == refusal.fault
    and are_accepted(shape, contacts[..refusal.position])
}

// The direction into the shape from a point on one of its edges. The inside is on the left of an
// outline that goes counterclockwise.
internal spec fn normal_at(shape: Shape, point: Point) -> Vector {
  at = shape.edges.find_where(edge => point.is_between(edge.from, edge.to))
    else return Vector { x: 0, y: 0, z: 0 }
  along = shape.edges[at].from.step_to(shape.edges[at].to)
  Vector { x: -along.y, y: along.x, z: 0 }.times(if shape.is_clockwise { -1 } else { 1 })
}

// The velocity of the part of the shape that's at this point.
internal spec fn velocity(motion: Vector, point: Point) -> Vector {
  at = point.value()
  Vector { x: motion.x * at.z - motion.z * at.y, y: motion.y * at.z + motion.z * at.x, z: 0 }
}

// Whether the contact can do nothing to resist the motion. The shape doesn't press into it, and if
// it slips along the contact, it also leaves too steeply for friction to catch it.
internal spec fn allows(contact: Contact, normal: Vector, motion: Vector) -> Bool {
  leaving = normal.dot(velocity(motion, contact.at))
  slipping = normal.cross(velocity(motion, contact.at)).z
  leaving >= 0
    and leaving * contact.friction.denominator.value()
      >= slipping.abs() * contact.friction.numerator.value()
}

// Whether the force pushes into the shape, drags no more than friction allows, and has the torque
// that comes of acting at the contact.
internal spec fn can_exert(contact: Contact, normal: Vector, force: Vector) -> Bool {
  at = contact.at.value()
  push = normal.x * force.x + normal.y * force.y
  drag = normal.x * force.y - normal.y * force.x
  push > 0
    and drag.abs() * contact.friction.denominator.value()
      <= push * contact.friction.numerator.value()
    and force.z * at.z == at.x * force.y - at.y * force.x
}

internal spec fn is_escape(shape: Shape, contacts: [Contact], motion: Vector) -> Bool {
  not motion.is_zero()
    and every contact in contacts { allows(contact, normal_at(shape, contact.at), motion) }
}

// Whether the shape moves away from every contact, and so grazes none.
internal spec fn is_clear(shape: Shape, contacts: [Contact], motion: Vector) -> Bool {
  every contact in contacts {
    normal_at(shape, contact.at).dot(velocity(motion, contact.at)) > 0
  }
}

// Whether the motion escapes, is a plain slide if any escape is, and otherwise is clear if any is.
internal spec fn is_best_escape(shape: Shape, contacts: [Contact], motion: Vector) -> Bool {
  is_escape(shape, contacts, motion) and every other: Vector {
    if motion.z != 0 and is_escape(shape, contacts, other) {
      other.z != 0 and (is_clear(shape, contacts, motion) or not is_clear(shape, contacts, other))
    }
  }
}

internal spec fn holds(shape: Shape, contacts: [Contact]) -> Bool {
  every motion: Vector { not is_escape(shape, contacts, motion) }
}

// The larger of a vector's x and y, without their signs.
internal spec fn size(vector: Vector) -> Int { max(vector.x.abs(), vector.y.abs()) }

// Whether the motion's press on the contact is at most the margin times the size of this corner's
// velocity. The normal points inward, and isn't yet scaled to size 1.
internal spec fn is_within_margin(
  contact: Contact,
  normal: Vector,
  margin: Fraction,
  corner: Point,
  motion: Vector,
) -> Bool {
  opaque

  // The press is `press / unit`.
  moving = velocity(motion, contact.at)
  press = -normal.dot(moving) * contact.friction.bottom()
    + normal.cross(moving).z.abs() * contact.friction.top()
  unit = size(normal) * contact.friction.bottom() * contact.at.value().z
  press * (margin.bottom() * corner.value().z)
    <= margin.top() * size(velocity(motion, corner)) * unit
}

// Whether the motion isn't zero, and no press exceeds the margin times its speed. That's the speed
// of the fastest corner, which will do here if any corner does.
internal spec fn slips(
  shape: Shape,
  contacts: [Contact],
  margin: Fraction,
  motion: Vector,
) -> Bool {
  not motion.is_zero() and any corner in shape.corners {
    every contact in contacts {
      is_within_margin(contact, normal_at(shape, contact.at), margin, corner, motion)
    }
  }
}

internal spec fn holds_by(shape: Shape, contacts: [Contact], margin: Fraction) -> Bool {
  every motion: Vector { not slips(shape, contacts, margin, motion) }
}

// A force (x, y) and its torque about the origin (z), which are `scaled` divided by `unit`.
internal spec data Amount { scaled: Vector, unit: Int }

internal spec fn Amount.plus(self, other: Amount) -> Amount {
  Amount {
    scaled: @scaled.times(other.unit).plus(other.scaled.times(@unit)),
    unit: @unit * other.unit,
  }
}

internal spec fn Amount.equals(self, other: Amount) -> Bool {
  @scaled.times(other.unit) == other.scaled.times(@unit)
}

internal spec fn amount_of(push: Push) -> Amount {
  at = push.at.value()
  (x, y) = (push.x.top() * push.y.bottom(), push.y.top() * push.x.bottom())
  Amount {
    scaled: Vector { x: x * at.z, y: y * at.z, z: at.x * y - at.y * x },
    unit: push.x.bottom() * push.y.bottom() * at.z,
  }
}

internal spec fn total_of(pushes: [Push], torque: Fraction) -> Amount {
  claim result.unit > 0

  last = pushes.last()
    else return Amount { scaled: Vector { x: 0, y: 0, z: torque.top() }, unit: torque.bottom() }
  total_of(pushes[..pushes.size - 1], torque).plus(amount_of(last))
}

// A contact, with the direction into the shape from it, and the strength that applies to it.
internal spec data Bearer { contact: Contact, normal: Vector, strength: Fraction }

internal spec fn bearers(shape: Shape, contacts: [RatedContact], general: Fraction) -> [Bearer] {
  contacts.map(rated => Bearer {
    contact: rated.contact,
    normal: normal_at(shape, rated.contact.at),
    strength: rated.strength else general,
  })
}

// Whether the force is zero or pushes into the shape within its friction, and its effort is at most
// the usage times the strength.
internal spec fn can_bear(bearer: Bearer, force: Vector, usage: Int) -> Bool {
  opaque
  (force.is_zero() or can_exert(bearer.contact, bearer.normal, force))
    and force.effort() * bearer.strength.bottom() <= usage * bearer.strength.top()
}

// Some forces and a usage, all divided by `unit`. Any fractions can be written this way.
internal spec data Trial { forces: [Vector], usage: Int, unit: Int }

internal spec fn sum_of(forces: [Vector]) -> Vector {
  Vector {
    x: forces.sum(force => force.x),
    y: forces.sum(force => force.y),
    z: forces.sum(force => force.z),
  }
}

internal spec fn total_effort(forces: [Vector]) -> Int { forces.sum(force => force.effort()) }

// Whether there's a force for each contact, and it can bear that force at this usage.
internal spec fn are_within(contacts: [Bearer], forces: [Vector], usage: Int) -> Bool {
  usage >= 0
    and forces.size == contacts.size
    and every at, bearer in contacts { can_bear(bearer, forces[at], usage) }
}

// Whether the contacts can bear the forces at the trial's usage, and with the load, the forces and
// their torques add up to exactly zero.
internal spec fn is_balance(contacts: [Bearer], load: Load, trial: Trial) -> Bool {
  opaque

  claim not result or trial.unit > 0

  trial.unit > 0
    and are_within(contacts, trial.forces, trial.usage)
    and Amount { scaled: sum_of(trial.forces).times(-1), unit: trial.unit }.equals(
      total_of(load.pushes, load.torque)
    )
}

// Whether one trial has less usage than the other, or the same usage and less total effort.
internal spec fn is_cheaper(trial: Trial, other: Trial) -> Bool {
  (usage, other_usage) = (trial.usage * other.unit, other.usage * trial.unit)
  usage < other_usage
    or (usage == other_usage
      and total_effort(trial.forces) * other.unit < total_effort(other.forces) * trial.unit)
}

// Whether this is a balance, and none is cheaper. Its own forces with a lower usage would be, so
// its usage is exactly their greatest effort ÷ strength.
internal spec fn is_least(contacts: [Bearer], load: Load, best: Trial) -> Bool {
  is_balance(contacts, load, best) and every other: Trial {
    not is_balance(contacts, load, other) or not is_cheaper(other, best)
  }
}

internal spec fn is_least_usage(contacts: [Bearer], load: Load, usage: Fraction) -> Bool {
  any best: Trial {
    is_least(contacts, load, best) and usage.is_ratio(best.usage, best.unit)
  }
}

internal spec fn has_balance(contacts: [Bearer], load: Load) -> Bool {
  any trial: Trial { is_balance(contacts, load, trial) }
}

// Whether some balance has a usage of at most 1.
internal spec fn bears(contacts: [Bearer], load: Load) -> Bool {
  any trial: Trial {
    is_balance(contacts, load, trial) and trial.usage <= trial.unit
  }
}

// Whether the load does work in the motion. That's each push times the velocity at its point, plus
// the torque times the turn, which comes to the same as the work of their total.
internal spec fn drives(load: Load, motion: Vector) -> Bool {
  opaque
  total_of(load.pushes, load.torque).scaled.dot(motion) > 0
}

// The same as `is_best_escape`, among the escapes that the load drives.
internal spec fn is_best_driven(
  shape: Shape,
  contacts: [Contact],
  load: Load,
  motion: Vector,
) -> Bool {
  is_escape(shape, contacts, motion) and drives(load, motion) and every other: Vector {
    if motion.z != 0 and is_escape(shape, contacts, other) and drives(load, other) {
      other.z != 0 and (is_clear(shape, contacts, motion) or not is_clear(shape, contacts, other))
    }
  }
}

// Whether the contacts bear each load, and hold the shape by the margin if there's one.
internal spec fn will_do(
  shape: Shape,
  contacts: [RatedContact],
  general: Fraction,
  loads: [Load],
  margin: Fraction?,
) -> Bool {
  (if margin is some(given) { holds_by(shape, unrated(contacts), given) })
    and every load in loads { bears(bearers(shape, contacts, general), load) }
}

// Whether the candidate at this position is at the same point as a contact or an earlier candidate.
internal spec fn is_passed_over(
  contacts: [RatedContact],
  candidates: [RatedContact],
  position: Int,
) -> Bool {
  require 0 <= position < candidates.size

  point = candidates[position].contact.at
  (any rated in contacts { rated.contact.at == point })
    or any earlier in 0..position { candidates[earlier].contact.at == point }
}

internal spec fn not_passed_over(
  contacts: [RatedContact],
  candidates: [RatedContact],
) -> [RatedContact] {
  if candidates.size == 0 { return [] }
  last = candidates.size - 1
  rest = not_passed_over(contacts, candidates[..last])
  if is_passed_over(contacts, candidates, last) { rest } else { rest + [candidates[last]] }
}

internal spec fn unrated(contacts: [RatedContact]) -> [Contact] {
  contacts.map(rated => rated.contact)
}

internal spec fn is_weak(rated: RatedContact) -> Bool {
  rated.strength is some(own) and own.top() <= 0
}

internal spec fn are_strong(general: Fraction, contacts: [RatedContact]) -> Bool {
  general.top() > 0 and every rated in contacts { not is_weak(rated) }
}

internal spec fn is_first_weak(general: Fraction, contacts: [RatedContact], position: Int) -> Bool {
  0 <= position < contacts.size
    and is_weak(contacts[position])
    and are_strong(general, contacts[..position])
}

// Whether the refusal names the first strength that's 0 or less.
internal spec fn names_first_weak(
  refusal: BadStrength,
  general: Fraction,
  contacts: [RatedContact],
  candidates: [RatedContact],
) -> Bool {
  match refusal {
    :general => general.top() <= 0
    :contact(position) => is_first_weak(general, contacts, position)
    :candidate(position) =>
      are_strong(general, contacts) and is_first_weak(general, candidates, position)
  }
}

internal spec fn is_on_edge(shape: Shape, edge: Int, spot: Vector) -> Bool {
  0 <= edge < shape.edges.size
    and plane.is_on(spot, shape.edges[edge].from.value(), shape.edges[edge].to.value())
}

// Whether a spot on one edge is to be taken over another. It's nearer to the point, or else it's as
// near, and is on a lower-numbered edge or in the same place.
internal spec fn is_preferred(
  point: Point,
  edge: Int,
  spot: Vector,
  rival: Int,
  other: Vector,
) -> Bool {
  sign = plane.compare(plane.distance(point.value(), spot), plane.distance(point.value(), other))
  sign < 0 or (sign == 0 and (edge < rival or plane.order(spot, other) == 0))
}

// Whether the spot is on the outline, and is to be taken over every point of every edge.
internal spec fn is_nearest(shape: Shape, point: Point, spot: Vector) -> Bool {
  opaque
  any edge in 0..shape.edges.size {
    is_on_edge(shape, edge, spot) and every rival in 0..shape.edges.size {
      every other: Vector {
        if is_on_edge(shape, rival, other) { is_preferred(point, edge, spot, rival, other) }
      }
    }
  }
}

internal spec fn is_within(point: Point, spot: Vector, tolerance: Fraction) -> Bool {
  plane.compare(
    plane.length(tolerance.top(), tolerance.bottom()),
    plane.distance(point.value(), spot),
  ) >= 0
}

// Whether any point of the outline is within the tolerance.
internal spec fn is_in_reach(shape: Shape, point: Point, tolerance: Fraction) -> Bool {
  opaque
  any edge in 0..shape.edges.size {
    any spot: Vector {
      is_on_edge(shape, edge, spot) and is_within(point, spot, tolerance)
    }
  }
}

// Why a measured contact can't be snapped, if it can't.
internal spec fn snap_fault_of(shape: Shape, contact: Contact, tolerance: Fraction) -> SnapFault? {
  opaque
  if not is_in_reach(shape, contact.at, tolerance) { return :too_far }
  if any corner in shape.corners { is_nearest(shape, contact.at, corner.value()) } {
    :nearest_to_corner
  } else {
    none
  }
}

internal spec fn can_snap(shape: Shape, contacts: [Contact], tolerance: Fraction) -> Bool {
  every contact in contacts { snap_fault_of(shape, contact, tolerance) is none }
}

// Whether the refusal names the first contact that can't be snapped, and says why.
internal spec fn names_first_stray(
  refusal: BadSnap,
  shape: Shape,
  contacts: [Contact],
  tolerance: Fraction,
) -> Bool {
  refusal.position < contacts.size
    and snap_fault_of(shape, contacts[refusal.position], tolerance) == refusal.fault
    and can_snap(shape, contacts[..refusal.position], tolerance)
}

// Whether checking would find no fault with where the contact is.
internal spec fn is_well_placed(shape: Shape, contact: Contact) -> Bool {
  not (fault_of(shape, contact) is some(:on_corner | :off_boundary))
}

// Whether the measured contact has been moved to the outline's nearest point, within the tolerance,
// and is otherwise the same. One that was already well placed is just as it was.
internal spec fn is_snapped(
  shape: Shape,
  measured: Contact,
  moved: Contact,
  tolerance: Fraction,
) -> Bool {
  opaque
  is_nearest(shape, measured.at, moved.at.value())
    and is_within(measured.at, moved.at.value(), tolerance)
    and is_well_placed(shape, moved)
    and moved.friction == measured.friction
    and (moved == measured or not is_well_placed(shape, measured))
}
