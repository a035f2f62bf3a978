// Carries what's known of the chosen pins over to the caller's contacts.

part of choice

spec fn none_is_spare(fixed: [Pin], candidates: [Pin], chosen: [Size]) -> Bool {
  are_positions(chosen, candidates.size) and every position in 0..chosen.size {
    not contact.are_tight(joined(fixed, candidates, chosen.without(position)))
  }
}

internal proof fn picks_stand_for_candidates(
  shape: Shape,
  contacts: [Contact],
  fixed: [Pin],
  candidates: [Contact],
  offered: [Pin],
  chosen: [Size],
) {
  require contact.are_placed(shape, contacts, fixed), contact.are_placed(shape, candidates, offered)
  require none_is_spare(fixed, offered, chosen), contact.are_tight(joined(fixed, offered, chosen))
  claim contact.are_placed(
    shape,
    joined(contacts, candidates, chosen),
    joined(fixed, offered, chosen),
  )
  claim just_holds(shape, contacts, candidates, chosen)

  prove every position in 0..chosen.size {
    not meaning.holds(shape, joined(contacts, candidates, chosen.without(position)))
  } by {
    joined_alike(shape, contacts, fixed, candidates, offered, chosen.without(position))
  }
}

proof fn joined_alike(
  shape: Shape,
  contacts: [Contact],
  fixed: [Pin],
  candidates: [Contact],
  offered: [Pin],
  chosen: [Size],
) {
  require contact.are_placed(shape, contacts, fixed), contact.are_placed(shape, candidates, offered)
  require are_positions(chosen, candidates.size)

  spec all_contacts = joined(contacts, candidates, chosen)
  spec all_pins = joined(fixed, offered, chosen)
  claim contact.are_placed(shape, all_contacts, all_pins)
  claim contact.are_tight(all_pins) == meaning.holds(shape, all_contacts)

  contact.pins_stand_for_contacts(shape, all_contacts, all_pins)
}

proof fn each_pick_allows(fixed: [Pin], candidates: [Pin], chosen: [Size], motion: Vector) {
  require are_positions(chosen, candidates.size)

  spec pins = joined(fixed, candidates, chosen)
  claim (every pin in pins { pin.allows(motion) })
    == ((every pin in fixed { pin.allows(motion) })
      and every at in chosen { candidates[at].allows(motion) })
}

proof fn order_is_ignored(fixed: [Pin], candidates: [Pin], chosen: [Size], reordered: [Size]) {
  require are_positions(chosen, candidates.size), are_positions(reordered, candidates.size)
  require (every at in chosen { reordered.has(at) }),
    contact.are_tight(joined(fixed, candidates, chosen))
  claim every motion: Vector {
    not contact.is_free(joined(fixed, candidates, reordered), motion)
  } by {
    each_pick_allows(fixed, candidates, chosen, motion)
  }
}
