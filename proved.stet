// Laws that compare two calls. This file is only here for its proofs.

import ./pins { Contact, Shape }

// Adding contacts never frees a held shape, wherever they go in the list.
pub proof fn more_contacts_still_hold(shape: Shape, fewer: [Contact], more: [Contact]) {
  require every contact in fewer { more.has(contact) }
  claim if pins.check(shape, fewer) returns :held(_) and pins.check(shape, more) returns verdict {
    verdict is :held(_)
  }
}
