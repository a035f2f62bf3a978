// Carries what's known of the chosen pins over to the caller's contacts.

part of choice

spec fn none_is_spare(fixed: [Pin], candidates: [Pin], chosen: [Size]) -> Bool {
  are_positions(chosen, candidates.size) and every position in 0..chosen.size {
    not contact.are_tight(joined(fixed, candidates, chosen.without(position)))
  }
}

internal proof fn picks_stand_for_candidates(
  shape: Shape,
  contacts: [Contact],
  fixed: [Pin],
  candidates: [Contact],
  offered: [Pin],
  chosen: [Size],
) {
  require contact.are_placed(shape, contacts, fixed), contact.are_placed(shape, candidates, offered)
  require none_is_spare(fixed, offered, chosen), contact.are_tight(joined(fixed, offered, chosen))
  claim contact.are_placed(
    shape,
    joined(contacts, candidates, chosen),
    joined(fixed, offered, chosen),
  )
  claim just_holds(shape, contacts, candidates, chosen)

  prove every position in 0..chosen.size {
    not meaning.holds(shape, joined(contacts, candidates, chosen.without(position)))
  } by {
    joined_alike(shape, contacts, fixed, candidates, offered, chosen.without(position))
  }
}

proof fn joined_alike(
  shape: Shape,
  contacts: [Contact],
  fixed: [Pin],
  candidates: [Contact],
  offered: [Pin],
  chosen: [Size],
) {
  require contact.are_placed(shape, contacts, fixed), contact.are_placed(shape, candidates, offered)
  require are_positions(chosen, candidates.size)

  spec all_contacts = joined(contacts, candidates, chosen)
  spec all_pins = joined(fixed, offered, chosen)
  claim contact.are_placed(shape, all_contacts, all_pins)
  claim contact.are_tight(all_pins) == meaning.holds(shape, all_contacts)

  contact.pins_stand_for_contacts(shape, all_contacts, all_pins)
}

spec fn Speed.is_of(self, limit: Triple, motion: Triple) -> Bool {
  @work_squared.value() == work_squared(limit.value(), motion.value())
    and @force_squared.value() == force_squared(limit.value())
}

proof fn firmer_than_firmest(limits: [Triple], motion: Vector, best: Int, at: Int) {
  require 0 <= at < limits.size, is_firmest(limits[..at], motion, best)
  require limits[at].value().dot(motion) < 0
  require is_firmer(limits[at].value(), limits[best].value(), motion)
  claim is_firmest(limits[..at + 1], motion, at)

  prove every earlier in 0..at {
    limits[earlier].value().dot(motion) >= 0
      or is_firmer(limits[at].value(), limits[earlier].value(), motion)
  } by {
    firmness_is_ordered(limits[at].value(), limits[best].value(), limits[earlier].value(), motion)
  }
}

proof fn firmness_is_ordered(a: Vector, b: Vector, c: Vector, motion: Vector) {
  claim not (is_firmer(b, c, motion) and is_firmer(c, b, motion))
  claim if is_firmer(a, b, motion) and c.dot(motion) < 0 and not is_firmer(c, b, motion) {
    is_firmer(a, c, motion)
  }

  prove if c.dot(motion) < 0 { work_squared(c, motion) > 0 }
}

proof fn each_pick_allows(fixed: [Pin], candidates: [Pin], chosen: [Size], motion: Vector) {
  require are_positions(chosen, candidates.size)

  spec pins = joined(fixed, candidates, chosen)
  claim (every pin in pins { pin.allows(motion) })
    == ((every pin in fixed { pin.allows(motion) })
      and every at in chosen { candidates[at].allows(motion) })
}

// A candidate that resists a motion isn't among the picks that let it escape.
proof fn pick_is_new(
  fixed: [Pin],
  candidates: [Pin],
  chosen: [Size],
  limits: [Triple],
  limit: Size,
  motion: Vector,
) {
  require are_positions(chosen, candidates.size), contact.are_limits(candidates, limits)
  require contact.is_free(joined(fixed, candidates, chosen), motion)
  require limit < limits.size, limits[limit].value().dot(motion) < 0
  claim not chosen.has(limit / 2)

  contact.limits_decide_motion(candidates[limit / 2], motion)
}

proof fn order_is_ignored(fixed: [Pin], candidates: [Pin], chosen: [Size], reordered: [Size]) {
  require are_positions(chosen, candidates.size), are_positions(reordered, candidates.size)
  require (every at in chosen { reordered.has(at) }),
    contact.are_tight(joined(fixed, candidates, chosen))
  claim every motion: Vector {
    not contact.is_free(joined(fixed, candidates, reordered), motion)
  } by {
    each_pick_allows(fixed, candidates, chosen, motion)
  }
}
