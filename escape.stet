// Chooses which escape to show. The solver's own tends to be a turn that grazes some pins, and a
// real shape would jam that way.

part proofs/escape

import big { Integer }
import ./contact { Contact, Pin }
import ./meaning
import ./shape { Shape }
import ./solver
import ./triple { Triple, Vector }

// Given any escape, returns a plain slide if one escapes, or else a turn that moves away from every
// pin if there's one.
internal fn best(pins: [Pin], limits: [Triple], known: Triple) -> Triple {
  proved require contact.are_limits(pins, limits) and contact.is_free(pins, known.value())
  claim is_best(pins, result.value())

  if known.z.is_zero() { return known }
  proof contact.limits_decide(pins, limits)
  proof own_limits_guard(pins, limits)
  slide(limits) else clear_turn(pins, limits, known) else known
}

// The same as `best`, among the escapes that a load drives, given any one of those.
internal fn best_driven(pins: [Pin], load: Triple, known: Triple) -> Triple {
  proved require contact.is_free(pins, known.value()) and load.value().dot(known.value()) > 0
  claim is_best_driven(pins, load.value(), result.value())

  if known.z.is_zero() { return known }
  limits = contact.limits_of(pins)
  proof contact.limits_decide(pins, limits)
  proof own_limits_guard(pins, limits)

  // With the load as one more limit, nothing that's mixed in works against it.
  solver.solve_toward(without_turns(limits), load)
    else clear_turn(pins, limits + [load], known)
    else known
}

fn slide(limits: [Triple]) -> Triple? {
  claim if result is some(motion) {
    solver.is_free(limits, motion.value()) and motion.value().z == 0
  } else {
    all_turn(limits)
  }

  if solver.solve(without_turns(limits)) is :free(motion) { motion } else { none }
}

fn without_turns(limits: [Triple]) -> List<Triple> {
  claim every motion: Vector {
    solver.is_free(result, motion) == (solver.is_free(limits, motion) and motion.z == 0)
  }

  limits + [Triple(0, 0, 1), Triple(0, 0, -1)]
}

// For each pin that the turn grazes, mixes in an escape that leaves that pin. Each mix opens up one
// more of a motion's three dimensions, so there are at most two.
fn clear_turn(pins: [Pin], limits: [Triple], known: Triple) -> Triple? {
  proved require guard_pins(limits, pins) and solver.is_free(limits, known.value())
  claim if result is some(motion) {
    stays_clear(limits, known.value(), motion.value()) and is_clear(pins, motion.value())
  } else {
    all_graze(pins, limits)
  }

  var motion = known
  for at, pin in pins {
    invariant stays_clear(limits, known.value(), motion.value())
    invariant is_clear(pins[..at], motion.value())

    push = pin.push()
    if push.side(motion) > 0 { continue }
    leaving = try solver.solve_toward(limits, push)

    // At equal rates of turning, the mix is about the point halfway between their centers. In a
    // plain sum, one of them could be too small to make any real difference.
    (keep, add) = (rate_of(leaving), rate_of(motion))
    proof mix_leaves_one_more(
      pins,
      limits,
      at,
      known.value(),
      motion.value(),
      keep.value(),
      leaving.value(),
      add.value(),
    )
    motion = motion.times(keep).plus(leaving.times(add))
  }

  motion
}

// How fast a motion turns, or if it doesn't, how fast it slides.
fn rate_of(motion: Triple) -> Integer {
  claim motion.value().is_zero() or result.value() > 0

  if motion.z.is_zero() { motion.x.abs().add(motion.y.abs()) } else { motion.z.abs() }
}

internal spec fn is_clear(pins: [Pin], motion: Vector) -> Bool {
  every pin in pins { pin.parting(motion) > 0 }
}

// Whether the motion escapes, is a plain slide if any escape is, and otherwise is clear if any is.
internal spec fn is_best(pins: [Pin], motion: Vector) -> Bool {
  contact.is_free(pins, motion) and every other: Vector {
    if motion.z != 0 and contact.is_free(pins, other) {
      other.z != 0 and (is_clear(pins, motion) or not is_clear(pins, other))
    }
  }
}

// The same, among the escapes that the load drives.
internal spec fn is_best_driven(pins: [Pin], load: Vector, motion: Vector) -> Bool {
  contact.is_free(pins, motion) and load.dot(motion) > 0 and every other: Vector {
    if motion.z != 0 and contact.is_free(pins, other) and load.dot(other) > 0 {
      other.z != 0 and (is_clear(pins, motion) or not is_clear(pins, other))
    }
  }
}
