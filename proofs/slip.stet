// Why the picks hold by the margin, and none is spare.

part of slip

spec fn leave_no_slip(
  fixed: [Pin],
  candidates: [Pin],
  chosen: [Size],
  allowances: [Allowance],
) -> Bool {
  picks.are_positions(chosen, candidates.size)
    and margins.are_firm(picks.joined(fixed, candidates, chosen), allowances)
}

internal proof fn more_stay_firm(
  fixed: [Pin],
  candidates: [Pin],
  fewer: [Size],
  more: [Size],
  allowances: [Allowance],
) {
  require picks.are_positions(more, candidates.size), every at in fewer { more.has(at) }
  require leave_no_slip(fixed, candidates, fewer, allowances)
  claim leave_no_slip(fixed, candidates, more, allowances)

  prove every motion: Vector {
    every allowance in allowances {
      not allowance.lets_slip(picks.joined(fixed, candidates, more), motion)
    }
  } by {
    prove not allowance.lets_slip(picks.joined(fixed, candidates, fewer), motion)
  }
}

proof fn more_never_slip(goal: NoSlip) {
  claim spares.more_never_hurt(goal)

  prove every fewer: [Size] {
    every more: [Size] {
      if spares.include_enough(goal, more, fewer) { goal.is_met(more) }
    }
  } by {
    more_stay_firm(goal.fixed, goal.candidates, fewer, more, goal.allowances)
  }
}

spec fn Press.is_of(self, pin: Pin, motion: Vector) -> Bool {
  @amount.value() == pin.press(motion) and @unit.value() == pin.unit_value()
}

proof fn one_more_press(pins: [Pin], motion: Vector, best: Int, at: Int) {
  require 0 <= at < pins.size, is_most_pressed(pins[..at], motion, best)
  claim is_most_pressed(
    pins[..at + 1],
    motion,
    if presses_more(pins[at], pins[best], motion) { at } else { best },
  )

  if presses_more(pins[at], pins[best], motion) {
    prove every earlier in 0..at {
      presses_more(pins[at], pins[earlier], motion)
        and not presses_more(pins[earlier], pins[at], motion)
    } by {
      presses_are_ordered(pins[at], pins[best], pins[earlier], motion)
    }
  }
}

proof fn presses_are_ordered(a: Pin, b: Pin, c: Pin, motion: Vector) {
  require presses_more(a, b, motion), not presses_more(c, b, motion)
  claim presses_more(a, c, motion) and not presses_more(c, a, motion)

  prove a.unit_value() > 0 and b.unit_value() > 0 and c.unit_value() > 0
}

// Some candidate blocks the slip, so the one with the greatest press does, and isn't yet picked.
proof fn a_new_pick_blocks(
  fixed: [Pin],
  candidates: [Pin],
  chosen: [Size],
  allowance: Allowance,
  motion: Vector,
) {
  require picks.are_positions(chosen, candidates.size)
  require allowance.lets_slip(picks.joined(fixed, candidates, chosen), motion)
  require not allowance.lets_slip(fixed + candidates, motion)
  claim not candidates.is_empty()
  claim every best in chosen { not is_most_pressed(candidates, motion, best) } by {
    if is_most_pressed(candidates, motion, best) {
      prove every pin in candidates { allowance.covers(pin, motion) } by {
        margins.lesser_press_is_covered(allowance, pin, candidates[best], motion)
      }
    }
  }
}

internal proof fn picks_stand_for_candidates(
  shape: Shape,
  contacts: [Contact],
  fixed: [Pin],
  candidates: [Contact],
  offered: [Pin],
  chosen: [Size],
  margin: Fraction,
  allowances: [Allowance],
) {
  require contact.are_placed(shape, contacts, fixed), contact.are_placed(shape, candidates, offered)
  require margins.are_of(shape, margin, allowances), margin.top() >= 0
  require spares.are_just_enough(NoSlip { fixed, candidates: offered, allowances }, chosen)

  spec all_contacts = picks.joined(contacts, candidates, chosen)
  spec all_pins = picks.joined(fixed, offered, chosen)
  claim contact.are_placed(shape, all_contacts, all_pins)
  claim contact.are_tight(all_pins) == meaning.holds(shape, all_contacts)
  claim just_holds_by(shape, contacts, candidates, chosen, margin)

  choice.joined_alike(shape, contacts, fixed, candidates, offered, chosen)
  margins.allowances_stand_for_margin(shape, all_contacts, all_pins, margin, allowances)
  prove every position in 0..chosen.size {
    not meaning.holds_by(
      shape,
      picks.joined(contacts, candidates, chosen.without(position)),
      margin,
    )
  } by {
    others = chosen.without(position)
    margins.allowances_stand_for_margin(
      shape,
      picks.joined(contacts, candidates, others),
      picks.joined(fixed, offered, others),
      margin,
      allowances,
    )
  }
}
