// Why the escape that's shown is the best kind that there is.

part of escape

spec fn all_turn(limits: [Triple]) -> Bool {
  every motion: Vector { not solver.is_free(limits, motion) or motion.z != 0 }
}

spec fn all_graze(pins: [Pin], limits: [Triple]) -> Bool {
  every motion: Vector {
    not solver.is_free(limits, motion) or not is_clear(pins, motion)
  }
}

proof fn turns_are_ruled_out(limits: [Triple], without_turns: [Triple]) {
  require without_turns.size == limits.size + 2, without_turns[..limits.size] == limits
  require without_turns[limits.size].value() == Vector { x: 0, y: 0, z: 1 }
  require without_turns[limits.size + 1].value() == Vector { x: 0, y: 0, z: -1 }
  claim every motion: Vector {
    solver.is_free(without_turns, motion) == (solver.is_free(limits, motion) and motion.z == 0)
  }
}

spec fn mix_of(a: Vector, a_share: Int, b: Vector, b_share: Int) -> Vector {
  a.times(a_share).plus(b.times(b_share))
}

proof fn work_of_a_mix(limit: Vector, a: Vector, a_share: Int, b: Vector, b_share: Int) {
  claim limit.dot(mix_of(a, a_share, b, b_share)) == limit.dot(a) * a_share + limit.dot(b) * b_share
}

// A pin's push is halfway between its two limits.
proof fn parting_by_limits(pin: Pin, motion: Vector) {
  claim 2 * pin.parting(motion) * pin.contact.friction.bottom()
    == pin.limit_value(1).dot(motion) + pin.limit_value(-1).dot(motion)
}

proof fn parting_of_a_mix(pin: Pin, a: Vector, a_share: Int, b: Vector, b_share: Int) {
  claim pin.parting(mix_of(a, a_share, b, b_share))
    == pin.parting(a) * a_share + pin.parting(b) * b_share
}

proof fn mix_leaves_one_more(
  pins: [Pin],
  limits: [Triple],
  at: Int,
  motion: Vector,
  leaving: Vector,
  mix: Vector,
) {
  require contact.are_limits(pins, limits), 0 <= at < pins.size, all_turn(limits)
  require solver.is_free(limits, motion), is_clear(pins[..at], motion)
  require solver.is_free(limits, leaving), pins[at].parting(leaving) > 0
  require mix == mix_of(motion, leaving.z.abs(), leaving, motion.z.abs())
  claim solver.is_free(limits, mix) and is_clear(pins[..at + 1], mix)

  prove motion.z != 0 and leaving.z != 0
  prove every limit in limits { limit.value().dot(mix) >= 0 } by {
    work_of_a_mix(limit.value(), motion, leaving.z.abs(), leaving, motion.z.abs())
  }

  prove every earlier in 0..at + 1 { pins[earlier].parting(mix) > 0 } by {
    parting_by_limits(pins[earlier], motion)
    parting_by_limits(pins[earlier], leaving)
    prove pins[earlier].parting(motion) >= 0 and pins[earlier].parting(leaving) >= 0
    parting_of_a_mix(pins[earlier], motion, leaving.z.abs(), leaving, motion.z.abs())
  }

  prove pins[at].parting(mix) > 0
  prove not mix.is_zero()
}

proof fn pin_is_always_grazed(pins: [Pin], limits: [Triple], at: Int, push: Vector) {
  require contact.are_limits(pins, limits), 0 <= at < pins.size, all_turn(limits)
  require every motion: Vector { push.dot(motion) == pins[at].parting(motion) }
  require solver.is_flat(limits) or solver.none_favors(limits, push)
  claim all_graze(pins, limits)

  prove every motion: Vector { not solver.is_free(limits, motion) or push.dot(motion) <= 0 } by {
    prove every normal: Vector {
      if solver.is_free(limits, motion) and solver.is_square_to_all(limits, normal) {
        pins[at].parting(motion) <= 0
      }
    } by {
      flat_limits_graze(pins, limits, at, motion, normal)
    }
  }
}

// A turn that's allowed both ways could cancel any other escape's turn, and would leave a slide.
proof fn flat_limits_graze(pins: [Pin], limits: [Triple], at: Int, motion: Vector, normal: Vector) {
  require contact.are_limits(pins, limits), 0 <= at < pins.size, all_turn(limits)
  require solver.is_free(limits, motion), solver.is_square_to_all(limits, normal)
  claim pins[at].parting(motion) <= 0

  (keep, cancel) = (normal.z * normal.z, -motion.z * normal.z)
  rest = mix_of(motion, keep, normal, cancel)
  prove keep > 0 and rest.z == 0
  prove every limit in limits { limit.value().dot(rest) >= 0 } by {
    work_of_a_mix(limit.value(), motion, keep, normal, cancel)
  }

  // No slide escapes, so nothing is left, and the escape was that same turn.
  prove not solver.is_free(limits, rest)
  prove rest.is_zero()
  prove pins[at].parting(rest) == 0
  parting_by_limits(pins[at], normal)
  prove pins[at].parting(normal) == 0
  parting_of_a_mix(pins[at], motion, keep, normal, cancel)
}

internal proof fn best_stands_for_contacts(shape: Shape, contacts: [Contact], pins: [Pin]) {
  require contact.are_placed(shape, contacts, pins)
  claim every motion: Vector {
    if is_best(pins, motion) { meaning.is_best_escape(shape, contacts, motion) }
  }

  contact.pins_stand_for_contacts(shape, contacts, pins)
  prove every other: Vector {
    is_clear(pins, other) == meaning.is_clear(shape, contacts, other)
  } by {
    prove every at in 0..pins.size {
      pins[at].parting(other)
        == meaning.normal_at(shape, contacts[at].at).dot(meaning.velocity(other, contacts[at].at))
    }
  }
}
