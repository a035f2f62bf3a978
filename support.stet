// Contacts with strengths, and the forces that each one can exert.
//
// Within a quadrant, effort is linear. So the forces that a pin can exert within its strength fill
// a polygon, whose corners are zero, the two sides of its friction cone, and any axis between them.

part proofs/support

import big { Integer }
import ./contact { BadContact, Contact, Pin, Role }
import ./fraction { Fraction }
import ./meaning { Amount, Bearer }
import ./shape { Shape }
import ./triple { Triple, Vector }
import ./wrench { Wrench }

// A contact that bears loads. If it has no strength of its own, it has the general one.
pub data RatedContact { contact: Contact, strength: Fraction? = none }

internal fn contacts_of(contacts: [RatedContact]) -> List<Contact> {
  claim result == meaning.unrated(contacts)

  contacts.map(rated => rated.contact)
}

// Whose strength is 0 or less. Positions count from 0.
pub type BadStrength = general | contact(Size) | candidate(Size)

pub BadStrength is Shown {
  fn text(self) -> Text {
    match self {
      :general => "the general strength is 0 or less"
      :contact(position) => "contact {position} has a strength of 0 or less"
      :candidate(position) => "candidate {position} has a strength of 0 or less"
    }
  }
}

// A pin with its strength. `extremes` has the corners of its polygon, other than zero.
internal type Support {
  pub readonly pin: Pin,
  pub readonly strength: Fraction,
  pub readonly extremes: List<Wrench>,
}
  claim @strength.top() > 0
  claim are_extremes(@pin, @strength, @extremes)

// Gives each of the contacts' pins its strength, or fails with the first one that's refused.
internal fn rate(
  pins: [Pin],
  contacts: [RatedContact],
  general: Fraction,
  role: Role,
) -> List<Support> fails BadStrength {
  proved require pins.size == contacts.size
  claim succeeds == meaning.are_strong(general, contacts)
  claim if succeeds { are_rated(pins, contacts, general, result) }
  claim if fails BadStrength(refusal) {
    match refusal {
      :general => general.top() <= 0
      :contact(position) => role == :contact and meaning.is_first_weak(general, contacts, position)
      :candidate(position) =>
        role == :candidate and meaning.is_first_weak(general, contacts, position)
    }
  }

  if general.sign() <= 0 { fail :general }
  var supports = List<Support>()
  for position, rated in contacts {
    strength = rated.strength else general
    if strength.sign() <= 0 {
      fail match role {
        :contact => BadStrength.contact(position)
        :candidate => :candidate(position)
      }
    }

    supports.push(Support(pins[position], strength))
  }

  supports
}

// Returns the supports of the contacts and of the candidates. Both lists are placed before either
// is rated, since a strength is refused last.
internal fn place_and_rate(
  shape: Shape,
  contacts: [RatedContact],
  candidates: [RatedContact],
  general: Fraction,
) -> (List<Support>, List<Support>) fails BadContact | BadStrength {
  fixed = contact.place(shape, contacts_of(contacts), :contact)
  offered = contact.place(shape, contacts_of(candidates), :candidate)
  (rate(fixed, contacts, general, :contact), rate(offered, candidates, general, :candidate))
}

internal fn pins_of(supports: [Support]) -> List<Pin> {
  claim result == pins_in(supports)

  supports.map(support => support.pin)
}

fn Support.new(pin: Pin, strength: Fraction) -> Support {
  proved require strength.top() > 0
  claim result.pin == pin and result.strength == strength

  (left, right) = (pin.limit(1), pin.limit(-1))
  proof sides_are_exerted(pin)
  var extremes: List<Wrench> = [at_full_strength(left, strength), at_full_strength(right, strength)]
  for at, (x, y) in axes {
    invariant every earlier in 0..at { has_if_inside(pin, extremes, axis_at(pin, earlier)) }

    axis = pin.contact.at.exerting(Integer.from_int(x), Integer.from_int(y))
    prove axis.value() == axis_at(pin, at)
    if right.cross(axis).z.sign() > 0 and axis.cross(left).z.sign() > 0 {
      proof inside_is_exerted(pin, axis.value())
      extremes.push(at_full_strength(axis, strength))
    }
  }

  Support { pin, strength, extremes }
}

const axes = [(1, 0), (0, 1), (-1, 0), (0, -1)]

fn at_full_strength(direction: Triple, strength: Fraction) -> Wrench {
  proved require strength.top() > 0 and direction.value().effort() > 0
  claim is_along(result.value().scaled, direction.value())
  claim every pin: Pin {
    if exerts(pin, direction.value()) { is_full(pin, strength, result.value()) }
  }

  force = Wrench(direction.times(strength.numerator), direction.effort().mul(strength.denominator))
  proof scaled_to_full(strength, direction.value(), force.value())
  force
}

internal spec fn Support.value(self) -> Bearer {
  Bearer { contact: @pin.contact, normal: @pin.normal.value(), strength: @strength }
}

internal spec fn bearers_of(supports: [Support]) -> [Bearer] {
  supports.map(support => support.value())
}

internal spec fn pins_in(supports: [Support]) -> [Pin] { supports.map(support => support.pin) }

internal spec fn are_rated(
  pins: [Pin],
  contacts: [RatedContact],
  general: Fraction,
  supports: [Support],
) -> Bool {
  supports.size == pins.size and supports.size == contacts.size and every at, support in supports {
    support.pin == pins[at] and support.strength == (contacts[at].strength else general)
  }
}

// Whether these are the supports of the caller's contacts.
internal spec fn stand_for(
  supports: [Support],
  shape: Shape,
  contacts: [RatedContact],
  general: Fraction,
) -> Bool {
  supports.size == contacts.size and every at, support in supports {
    support.pin.contact == contacts[at].contact
      and support.pin.is_on(shape)
      and support.strength == (contacts[at].strength else general)
  }
}
