// Contacts with strengths, and the forces that each one can exert.
//
// Within a quadrant, effort is linear. So the forces that a pin can exert within its strength fill
// a polygon, whose corners are zero, the two sides of its friction cone, and any axis between them.

import big { Integer }
import ./contact { Contact, Pin, Role }
import ./fraction { Fraction }
import ./triple { Triple }
import ./wrench { Wrench }

// A contact that bears loads. If it has no strength of its own, it has the general one.
pub data RatedContact { contact: Contact, strength: Fraction? = none }

internal fn contacts_of(contacts: [RatedContact]) -> List<Contact> {
  contacts.map(rated => rated.contact)
}

// Whose strength is 0 or less. Positions count from 0.
pub type BadStrength = general | contact(Size) | candidate(Size)

pub BadStrength is Shown {
  fn text(self) -> Text {
    match self {
      :general => "the general strength is 0 or less"
      :contact(position) => "contact {position} has a strength of 0 or less"
      :candidate(position) => "candidate {position} has a strength of 0 or less"
    }
  }
}

// A pin with its strength. `extremes` has the corners of its polygon, other than zero.
internal type Support {
  pub readonly pin: Pin,
  pub readonly strength: Fraction,
  pub readonly extremes: List<Wrench>,
}
  claim @strength.top() > 0

// Gives each of the contacts' pins its strength, or fails with the first one that's refused.
internal fn rate(
  pins: [Pin],
  contacts: [RatedContact],
  general: Fraction,
  role: Role,
) -> List<Support> fails BadStrength {
  proved require pins.size == contacts.size

  if general.sign() <= 0 { fail :general }
  var supports = List<Support>()
  for position, rated in contacts {
    strength = rated.strength else general
    if strength.sign() <= 0 {
      fail match role {
        :contact => BadStrength.contact(position)
        :candidate => :candidate(position)
      }
    }

    supports.push(Support(pins[position], strength))
  }

  supports
}

fn Support.new(pin: Pin, strength: Fraction) -> Support {
  proved require strength.top() > 0
  claim result.pin == pin and result.strength == strength

  (left, right) = (pin.limit(1), pin.limit(-1))
  var extremes: List<Wrench> = [at_full_strength(left, strength), at_full_strength(right, strength)]
  for (x, y) in [(1, 0), (0, 1), (-1, 0), (0, -1)] {
    axis = pin.contact.at.exerting(Integer.from_int(x), Integer.from_int(y))
    if right.cross(axis).z.sign() > 0 and axis.cross(left).z.sign() > 0 {
      extremes.push(at_full_strength(axis, strength))
    }
  }

  Support { pin, strength, extremes }
}

fn at_full_strength(direction: Triple, strength: Fraction) -> Wrench {
  Wrench(direction.times(strength.numerator), direction.effort().mul(strength.denominator))
}
