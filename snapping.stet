// Moves contacts that were measured, and so are a little off, onto the outline.

import ./contact { Contact }
import ./fraction { Fraction }
import ./nearest { Distance }
import ./shape { Shape }

pub type BadTolerance = negative

pub BadTolerance is Shown {
  fn text(self) -> Text { "the tolerance is negative" }
}

// A contact that can't be put on the outline: its position from 0, and why.
pub data BadSnap { position: Size, fault: SnapFault }

// These aren't cases of Fault, since a caller's match on one of those has to cover them all.
pub table SnapFault | description: Str {
  too_far           | "is farther from the outline than the tolerance"
  nearest_to_corner | "would land exactly on a corner"
}

pub BadSnap is Shown {
  fn text(self) -> Text { "contact {@position} {@fault.description}" }
}

internal fn snap_all(shape: Shape, contacts: [Contact], tolerance: Fraction) -> List<Contact>
    fails BadTolerance | BadSnap {
  if tolerance.sign() < 0 { fail BadTolerance.negative }
  var moved = List<Contact>()
  for position, contact in contacts {
    snapped = snap_one(shape, contact, tolerance) catch fault { fail BadSnap { position, fault } }
    moved.push(snapped)
  }

  moved
}

fn snap_one(shape: Shape, contact: Contact, tolerance: Fraction) -> Contact fails SnapFault {
  spot = nearest.on_outline(shape, contact.at)
  if Distance(tolerance).is_less(spot.distance) { fail :too_far }

  // Checking refuses a contact on a corner, and any other point wouldn't be the one to take.
  if spot.is_corner { fail :nearest_to_corner }
  if spot.distance.above.is_zero() { contact } else { Contact { ..contact, at: spot.point() } }
}
