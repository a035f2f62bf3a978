// Laws that aren't about a single call. This file is only here for its proofs.

import ./bearing
import ./margin as margins
import ./meaning
import ./nearest
import ./outline
import ./pins { BadContact, Contact, Fraction, Load, Point, RatedContact, Shape }
import ./plane
import ./snapping
import ./triple { Vector }

// Adding contacts never frees a held shape, wherever they go in the list.
pub proof fn more_contacts_still_hold(shape: Shape, fewer: [Contact], more: [Contact]) {
  require every contact in fewer { more.has(contact) }
  claim if pins.check(shape, fewer) returns :held(_) and pins.check(shape, more) returns verdict {
    verdict is :held(_)
  }

  if pins.check(shape, more) returns :escapes(motion) {
    prove meaning.is_escape(shape, more, motion.value())
    prove meaning.is_escape(shape, fewer, motion.value())
  }
}

// Adding contacts or lowering the margin never loses a hold.
pub proof fn more_contacts_or_less_margin_still_hold(
  shape: Shape,
  fewer: [Contact],
  more: [Contact],
  higher: Fraction,
  lower: Fraction,
) {
  require every contact in fewer { more.has(contact) }
  require lower.top() * higher.bottom() <= higher.top() * lower.bottom()
  claim if pins.check_with_margin(shape, fewer, higher) returns :held(_)
      and pins.check_with_margin(shape, more, lower) returns verdict {
    verdict is :held(_)
  }

  if pins.check_with_margin(shape, more, lower) returns :escapes(motion) {
    prove meaning.is_escape(shape, more, motion.value())
    prove meaning.is_escape(shape, fewer, motion.value())
  }

  if pins.check_with_margin(shape, more, lower) returns :loose(motion) {
    margins.still_slips(shape, fewer, more, higher, lower, motion.value())
  }
}

// A margin of 0 gives the same verdict as no margin, and with any margin, a shape escapes just when
// it does with none.
pub proof fn a_margin_only_adds_loose(shape: Shape, contacts: [Contact], margin: Fraction) {
  claim if pins.check(shape, contacts) returns plain
      and pins.check_with_margin(shape, contacts, margin) returns verdict {
    (verdict is :escapes(_)) == (plain is :escapes(_))
      and (margin.top() > 0 or verdict is not :loose(_))
  }

  if margin.top() == 0 and pins.check_with_margin(shape, contacts, margin) returns :loose(motion) {
    margins.slip_at_zero_escapes(shape, contacts, margin, motion.value())
  }
}

// Adding a contact never raises a load's usage or makes it give way, wherever it goes in the list.
pub proof fn another_contact_never_raises_usage(
  shape: Shape,
  more: [RatedContact],
  added: Int,
  strength: Fraction,
  load: Load,
) {
  require 0 <= added < more.size
  claim if pins.check_load(shape, more.without(added), strength, load) returns :borne(before)
        | :overloaded(before)
      and pins.check_load(shape, more, strength, load) returns verdict {
    verdict is :borne(after) | :overloaded(after)
      and after.usage.top() * before.usage.bottom() <= before.usage.top() * after.usage.bottom()
  }

  if pins.check_load(shape, more.without(added), strength, load) returns :borne(before)
        | :overloaded(before)
      and pins.check_load(shape, more, strength, load) returns verdict {
    bearers = meaning.bearers(shape, more, strength)
    prove meaning.bearers(shape, more.without(added), strength) == bearers.without(added)
    bearing.balance_takes_one_more(bearers, added, load, before.value())
    if verdict is :borne(after) | :overloaded(after) { bearing.usages_are_ordered(after, before) }
  }
}

// No load gives way on a held shape.
pub proof fn held_shapes_never_give_way(
  shape: Shape,
  contacts: [RatedContact],
  strength: Fraction,
  load: Load,
) {
  claim if pins.check(shape, meaning.unrated(contacts)) returns :held(_)
      and pins.check_load(shape, contacts, strength, load) returns verdict {
    verdict is not :gives_way(_)
  }
}

// The direction that the other claims call inward really is. A ray down from the contact starts
// inside the polygon, by a count of the edges that it crosses, just when it's on the normal's side
// of the edge. The ray leans to the right, which decides it for an upright edge.
pub proof fn normals_point_inward(shape: Shape, contact: Contact) {
  require meaning.fault_of(shape, contact) is none

  spec normal = meaning.normal_at(shape, contact.at)
  claim outline.is_inside_below(shape.corners, contact.at.value())
    == (normal.y < 0 or (normal.y == 0 and normal.x > 0))

  if shape.edges.find_where(edge => contact.at.is_between(edge.from, edge.to)) is some(edge) {
    (from, to) = (shape.edges[edge].from, shape.edges[edge].to)
    prove from.value() == outline.corner(shape.corners, edge)
    prove to.value() == outline.corner(shape.corners, outline.next(shape.corners, edge))
    prove outline.is_inside_edge(shape.corners, edge, contact.at.value())
    prove outline.is_inside_below(shape.corners, contact.at.value())
      == (shape.is_clockwise == outline.goes_right(shape.corners, edge))
    prove plane.order(from.value(), to.value()) == plane.heading(from.step_to(to))
  }
}

// A contact in the same place as a corner is refused, even if `==` were to tell the two apart.
pub proof fn corners_are_refused(shape: Shape, contact: Contact, corner: Int) {
  require 0 <= corner < shape.corners.size
  require contact.at.step_to(shape.corners[corner]).is_zero()
  claim meaning.fault_of(shape, contact) is not none

  if shape.edges.find_where(edge => contact.at.is_between(edge.from, edge.to)) is some(edge) {
    outline.no_corner_inside(shape.corners, edge, contact.at.value(), corner)
  }
}

// Snapped contacts can go straight to choosing, as contacts or as candidates. Only their friction
// can be refused. The other calls claim to refuse contacts by the same rule.
pub proof fn snapped_contacts_are_never_misplaced(
  shape: Shape,
  contacts: [Contact],
  candidates: [Contact],
  tolerance: Fraction,
) {
  claim if pins.snap(shape, contacts, tolerance) returns fixed
      and pins.snap(shape, candidates, tolerance) returns offered
      and pins.choose(shape, fixed, offered) fails BadContact(refusal) {
    refusal.fault == :negative_friction
  }
}

// A contact that checking accepts is never refused by snapping, and comes back unchanged, whatever
// else is in the list.
pub proof fn accepted_contacts_stay(
  shape: Shape,
  contacts: [Contact],
  at: Int,
  tolerance: Fraction,
) {
  require 0 <= at < contacts.size, meaning.fault_of(shape, contacts[at]) is none
  claim meaning.snap_fault_of(shape, contacts[at], tolerance) is none
  claim if pins.snap(shape, contacts, tolerance) returns moved { moved[at] == contacts[at] }

  snapping.well_placed_can_snap(shape, contacts[at], tolerance)
}

// A snapped contact is inside an edge, and no point of any edge is nearer to where it was measured.
pub proof fn nothing_is_nearer_than_a_snapped_contact(
  shape: Shape,
  contacts: [Contact],
  at: Int,
  tolerance: Fraction,
  edge: Int,
  other: Vector,
) {
  require 0 <= at < contacts.size, meaning.is_on_edge(shape, edge, other)

  spec measured = contacts[at].at.value()
  claim if pins.snap(shape, contacts, tolerance) returns moved {
    shape.edges.any(side => moved[at].at.is_between(side.from, side.to))
      and plane.compare(
        plane.distance(measured, moved[at].at.value()),
        plane.distance(measured, other),
      ) <= 0
  }

  if pins.snap(shape, contacts, tolerance) returns moved {
    prove meaning.is_snapped(shape, contacts[at], moved[at], tolerance)
    nearest.none_is_nearer(shape, contacts[at].at, moved[at].at.value(), edge, other)
  }
}
