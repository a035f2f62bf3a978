// Makes Supports, for the tests of the modules that work on those and not on a caller's contacts.

import ../../contact { Role }
import ../../fraction { Fraction }
import ../../shape { Shape }
import ../../support { RatedContact, Support }

pub fn supports_on(
  shape: Shape,
  contacts: [RatedContact],
  general: Fraction,
  role: Role = :contact,
) -> List<Support> {
  support.rate(contact.place(shape, support.contacts_of(contacts), role), contacts, general, role)
}
