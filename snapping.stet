// Moves contacts that were measured, and so are a little off, onto the outline.

part proofs/snapping

import ./contact { Contact }
import ./fraction { Fraction }
import ./meaning
import ./nearest { Distance }
import ./outline
import ./plane
import ./point { Point }
import ./shape { Shape }
import ./triple { Vector }

pub type BadTolerance = negative

pub BadTolerance is Shown {
  fn text(self) -> Text { "the tolerance is negative" }
}

// A contact that can't be put on the outline: its position from 0, and why.
pub data BadSnap { position: Size, fault: SnapFault }

// These aren't cases of Fault, since a caller's match on one of those has to cover them all.
pub table SnapFault | description: Str {
  too_far           | "is farther from the outline than the tolerance"
  nearest_to_corner | "would land exactly on a corner"
}

pub BadSnap is Shown {
  fn text(self) -> Text { "contact {@position} {@fault.description}" }
}

internal fn snap_all(shape: Shape, contacts: [Contact], tolerance: Fraction) -> List<Contact>
    fails BadTolerance | BadSnap {
  claim (fails BadTolerance(_)) == (tolerance.top() < 0)
  claim succeeds == (tolerance.top() >= 0 and meaning.can_snap(shape, contacts, tolerance))
  claim if fails BadSnap(refusal) {
    meaning.names_first_stray(refusal, shape, contacts, tolerance)
  }

  claim if succeeds {
    result.size == contacts.size and every at, contact in result {
      meaning.is_snapped(shape, contacts[at], contact, tolerance)
    }
  }

  if tolerance.sign() < 0 { fail BadTolerance.negative }
  var moved = List<Contact>()
  for position, contact in contacts {
    snapped = snap_one(shape, contact, tolerance) catch fault { fail BadSnap { position, fault } }
    moved.push(snapped)
  }

  moved
}

fn snap_one(shape: Shape, contact: Contact, tolerance: Fraction) -> Contact fails SnapFault {
  claim if meaning.snap_fault_of(shape, contact, tolerance) is some(fault) {
    fails SnapFault(actual) and actual == fault
  } else {
    succeeds
  }

  claim if succeeds { meaning.is_snapped(shape, contact, result, tolerance) }

  spot = nearest.on_outline(shape, contact.at)
  proof nearest_decides(shape, contact, tolerance, spot.scaled.value(), spot.is_corner)
  if Distance(tolerance).is_less(spot.distance) { fail :too_far }

  // Checking refuses a contact on a corner, and any other point wouldn't be the one to take.
  if spot.is_corner { fail :nearest_to_corner }

  // A point that needn't move is kept, since a rebuilt one isn't proved to be `==` to it.
  at = if spot.distance.above.is_zero() { contact.at } else { spot.point() }
  moved = Contact { ..contact, at }
  proof {
    plane.no_distance(contact.at.value(), spot.scaled.value())
    twin_is_snapped(shape, contact, moved, tolerance, spot.scaled.value())
  }

  moved
}
