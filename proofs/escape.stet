// Why the escape that's shown is the best kind that there is.

part of escape

spec fn all_turn(limits: [Triple]) -> Bool {
  every motion: Vector { not solver.is_free(limits, motion) or motion.z != 0 }
}

spec fn all_graze(pins: [Pin], limits: [Triple]) -> Bool {
  every motion: Vector {
    not solver.is_free(limits, motion) or not is_clear(pins, motion)
  }
}

// Whether no motion that the limits allow moves into a pin.
spec fn guard_pins(limits: [Triple], pins: [Pin]) -> Bool {
  every motion: Vector {
    not solver.is_free(limits, motion) or every pin in pins { pin.parting(motion) >= 0 }
  }
}

// Whether the limits allow the motion, and it's clear of each one that `known` is clear of.
spec fn stays_clear(limits: [Triple], known: Vector, motion: Vector) -> Bool {
  solver.is_free(limits, motion) and every limit in limits {
    limit.value().dot(known) <= 0 or limit.value().dot(motion) > 0
  }
}

spec fn mix_of(a: Vector, a_share: Int, b: Vector, b_share: Int) -> Vector {
  a.times(a_share).plus(b.times(b_share))
}

// A pin's push is halfway between its two limits.
proof fn parting_by_limits(pin: Pin, motion: Vector) {
  claim 2 * pin.parting(motion) * pin.contact.friction.bottom()
    == pin.limit_value(1).dot(motion) + pin.limit_value(-1).dot(motion)
}

proof fn parting_of_a_mix(pin: Pin, a: Vector, a_share: Int, b: Vector, b_share: Int) {
  claim pin.parting(mix_of(a, a_share, b, b_share))
    == pin.parting(a) * a_share + pin.parting(b) * b_share
}

proof fn mix_leaves_one_more(
  pins: [Pin],
  limits: [Triple],
  at: Int,
  known: Vector,
  motion: Vector,
  keep: Int,
  leaving: Vector,
  add: Int,
) {
  require guard_pins(limits, pins), 0 <= at < pins.size, keep > 0, add > 0
  require stays_clear(limits, known, motion), is_clear(pins[..at], motion)
  require solver.is_free(limits, leaving), pins[at].parting(leaving) > 0

  spec mix = mix_of(motion, keep, leaving, add)
  claim stays_clear(limits, known, mix) and is_clear(pins[..at + 1], mix)

  prove every limit in limits {
    limit.value().dot(mix) >= 0 and (limit.value().dot(motion) == 0 or limit.value().dot(mix) > 0)
  }

  prove every earlier in 0..at + 1 { pins[earlier].parting(mix) > 0 } by {
    parting_of_a_mix(pins[earlier], motion, keep, leaving, add)
  }

  prove pins[at].parting(mix) > 0
}

proof fn own_limits_guard(pins: [Pin], limits: [Triple]) {
  require contact.are_limits(pins, limits)
  claim guard_pins(limits, pins)

  prove every motion: Vector {
    if solver.is_free(limits, motion) {
      every at in 0..pins.size { pins[at].parting(motion) >= 0 }
    }
  } by {
    prove every at in 0..pins.size { pins[at].parting(motion) >= 0 } by {
      parting_by_limits(pins[at], motion)
    }
  }
}

internal proof fn best_stands_for_contacts(shape: Shape, contacts: [Contact], pins: [Pin]) {
  require contact.are_placed(shape, contacts, pins)
  claim every motion: Vector {
    if is_best(pins, motion) { meaning.is_best_escape(shape, contacts, motion) }
  }

  contact.pins_stand_for_contacts(shape, contacts, pins)
  clear_stands_for_contacts(shape, contacts, pins)
}

internal proof fn clear_stands_for_contacts(shape: Shape, contacts: [Contact], pins: [Pin]) {
  require contact.are_placed(shape, contacts, pins)
  claim every other: Vector {
    is_clear(pins, other) == meaning.is_clear(shape, contacts, other)
  }
}
