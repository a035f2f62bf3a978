// Chooses which escape to show. The solver's own tends to be a turn that grazes some pins, and a
// real shape would jam that way.

part proofs/escape

import ./contact { Contact, Pin }
import ./meaning
import ./shape { Shape }
import ./solver
import ./triple { Triple, Vector }

// Given any escape, returns a plain slide if one escapes, or else a turn that moves away from every
// pin if there's one.
internal fn best(pins: [Pin], limits: [Triple], known: Triple) -> Triple {
  proved require contact.are_limits(pins, limits) and contact.is_free(pins, known.value())
  claim is_best(pins, result.value())

  if known.z.is_zero() { return known }
  proof contact.limits_decide(pins, limits)
  slide(limits) else clear_turn(pins, limits, known) else known
}

fn slide(limits: [Triple]) -> Triple? {
  claim if result is some(motion) {
    solver.is_free(limits, motion.value()) and motion.value().z == 0
  } else {
    all_turn(limits)
  }

  without_turns = limits + [Triple(0, 0, 1), Triple(0, 0, -1)]
  proof turns_are_ruled_out(limits, without_turns)
  if solver.solve(without_turns) is :free(motion) { motion } else { none }
}

// For each pin that the turn grazes, mixes in an escape that leaves that pin. Each mix opens up one
// more of a motion's three dimensions, so there are at most two.
fn clear_turn(pins: [Pin], limits: [Triple], known: Triple) -> Triple? {
  proved require contact.are_limits(pins, limits) and all_turn(limits)
  proved require solver.is_free(limits, known.value())
  claim if result is some(motion) {
    solver.is_free(limits, motion.value()) and is_clear(pins, motion.value())
  } else {
    all_graze(pins, limits)
  }

  var motion = known
  for at, pin in pins {
    invariant solver.is_free(limits, motion.value()) and is_clear(pins[..at], motion.value())

    push = pin.push()
    if push.side(motion) > 0 { continue }
    leaving = solver.solve_toward(limits, push) else {
      proof pin_is_always_grazed(pins, limits, at, push.value())
      return none
    }

    // At equal rates of turning, the mix is about the point halfway between their centers. In a
    // plain sum, one of them could be too small to make any real difference.
    mix = motion.times(leaving.z.abs()).plus(leaving.times(motion.z.abs()))
    proof mix_leaves_one_more(pins, limits, at, motion.value(), leaving.value(), mix.value())
    motion = mix
  }

  motion
}

spec fn is_clear(pins: [Pin], motion: Vector) -> Bool {
  every pin in pins { pin.parting(motion) > 0 }
}

// Whether the motion escapes, is a plain slide if any escape is, and otherwise is clear if any is.
internal spec fn is_best(pins: [Pin], motion: Vector) -> Bool {
  contact.is_free(pins, motion) and every other: Vector {
    if motion.z != 0 and contact.is_free(pins, other) {
      other.z != 0 and (is_clear(pins, motion) or not is_clear(pins, other))
    }
  }
}
