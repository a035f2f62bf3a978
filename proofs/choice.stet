// Carries what's known of the chosen pins over to the caller's contacts.

part of choice

internal proof fn picks_stand_for_candidates(
  shape: Shape,
  contacts: [Contact],
  fixed: [Pin],
  candidates: [Contact],
  offered: [Pin],
  chosen: [Size],
) {
  require contact.are_placed(shape, contacts, fixed), contact.are_placed(shape, candidates, offered)
  require spares.are_just_enough(NoEscape { fixed, candidates: offered }, chosen)
  claim contact.are_placed(
    shape,
    picks.joined(contacts, candidates, chosen),
    picks.joined(fixed, offered, chosen),
  )
  claim just_holds(shape, contacts, candidates, chosen)

  prove every position in 0..chosen.size {
    not meaning.holds(shape, picks.joined(contacts, candidates, chosen.without(position)))
  } by {
    joined_alike(shape, contacts, fixed, candidates, offered, chosen.without(position))
  }
}

internal proof fn joined_alike(
  shape: Shape,
  contacts: [Contact],
  fixed: [Pin],
  candidates: [Contact],
  offered: [Pin],
  chosen: [Size],
) {
  require contact.are_placed(shape, contacts, fixed), contact.are_placed(shape, candidates, offered)
  require picks.are_positions(chosen, candidates.size)

  spec all_contacts = picks.joined(contacts, candidates, chosen)
  spec all_pins = picks.joined(fixed, offered, chosen)
  claim contact.are_placed(shape, all_contacts, all_pins)
  claim contact.are_tight(all_pins) == meaning.holds(shape, all_contacts)

  contact.pins_stand_for_contacts(shape, all_contacts, all_pins)
}

spec fn Firmness.is_of(self, pin: Pin, motion: Vector) -> Bool {
  @pressing.value() == pressing(pin, motion) and @scale.value() == scale_of(pin)
}

proof fn firmer_than_firmest(pins: [Pin], motion: Vector, best: Int, at: Int) {
  require 0 <= at < pins.size, is_firmest(pins[..at], motion, best)
  require not pins[at].allows(motion), is_firmer(pins[at], pins[best], motion)
  claim is_firmest(pins[..at + 1], motion, at)

  prove every earlier in 0..at {
    pins[earlier].allows(motion) or is_firmer(pins[at], pins[earlier], motion)
  } by {
    firmness_is_ordered(pins[at], pins[best], pins[earlier], motion)
  }
}

proof fn firmness_is_ordered(a: Pin, b: Pin, c: Pin, motion: Vector) {
  claim not (is_firmer(b, c, motion) and is_firmer(c, b, motion))
  claim if is_firmer(a, b, motion) and not is_firmer(c, b, motion) { is_firmer(a, c, motion) }

  prove scale_of(a) > 0 and scale_of(b) > 0 and scale_of(c) > 0
}

proof fn each_pick_allows(fixed: [Pin], candidates: [Pin], chosen: [Size], motion: Vector) {
  require picks.are_positions(chosen, candidates.size)

  spec pins = picks.joined(fixed, candidates, chosen)
  claim (every pin in pins { pin.allows(motion) })
    == ((every pin in fixed { pin.allows(motion) })
      and every at in chosen { candidates[at].allows(motion) })
}

proof fn order_is_ignored(fixed: [Pin], candidates: [Pin], chosen: [Size], reordered: [Size]) {
  require picks.are_positions(chosen, candidates.size),
    picks.are_positions(reordered, candidates.size)
  require (every at in chosen { reordered.has(at) }),
    contact.are_tight(picks.joined(fixed, candidates, chosen))
  claim every motion: Vector {
    not contact.is_free(picks.joined(fixed, candidates, reordered), motion)
  } by {
    each_pick_allows(fixed, candidates, chosen, motion)
  }
}

proof fn more_stay_tight(goal: NoEscape) {
  claim spares.more_never_hurt(goal)

  prove every fewer: [Size] {
    every more: [Size] {
      if spares.include_enough(goal, more, fewer) { goal.is_met(more) }
    }
  } by {
    order_is_ignored(goal.fixed, goal.candidates, fewer, more)
  }
}
