// Picks extra pins that leave no escape.

part proofs/choice

import big { Integer }
import ./contact { Contact, Pin }
import ./escape
import ./meaning
import ./picks
import ./shape { Shape }
import ./solver
import ./spares { Finding, Goal }
import ./triple { Triple, Vector }
import ./verdict { Force, Motion }

// `held` has the positions of the chosen candidates, in rising order, and then forces that balance:
// one for each contact, followed by one for each chosen candidate. `escapes` has a motion that gets
// past the contacts and all of the candidates together.
pub type Choice = held(List<Size>, List<Force>) | escapes(Motion)

// Blocks one escape after another until there's none left, and then drops the picks that later ones
// made spare. A pick resists a motion that all the earlier ones allow, so none is picked twice.
internal fn pick(fixed: [Pin], candidates: [Pin]) -> Choice {
  claim if result is :escapes(motion) { escape.is_best(fixed + candidates, motion.value()) }
  claim if result is :held(positions, forces) {
    spares.are_just_enough(NoEscape { fixed, candidates }, positions)
      and verdict.are_exerted(picks.joined(fixed, candidates, positions), forces)
      and verdict.are_balanced(forces)
      and verdict.are_scaled(forces)
  }

  limits = contact.limits_of(candidates)
  var chosen = List<Size>()
  while escape_from(picks.with_chosen(fixed, candidates, chosen)) is some(motion) {
    decreases candidates.size - chosen.size
    invariant picks.are_distinct(chosen, candidates.size)

    firmest = firmest_against(candidates, limits, motion) else {
      all = fixed + candidates
      return :escapes(Motion.from_scaled(escape.best(all, contact.limits_of(all), motion)))
    }

    chosen.push(firmest)
    proof pigeonhole_in_range(chosen, at => Int(at), 0, candidates.size)
  }

  spec unsorted = chosen
  chosen.sort()
  proof order_is_ignored(fixed, candidates, unsorted, chosen)
  goal = NoEscape { fixed, candidates }
  proof more_stay_tight(goal)
  spares.drop(goal, edit chosen)

  :held(forces) = verdict.judge(picks.with_chosen(fixed, candidates, chosen))
    else panic("no motion escapes the chosen pins")
  :held(chosen, forces)
}

// The goal that no motion escapes the fixed pins and the picks.
internal data NoEscape { fixed: [Pin], candidates: [Pin] }

pub NoEscape is Goal {
  spec fn candidate_count(self) -> Int { @candidates.size }

  spec fn is_met(self, chosen: [Size]) -> Bool {
    contact.are_tight(picks.joined(@fixed, @candidates, chosen))
  }

  fn try_without(self, chosen: [Size], position: Size) -> Finding {
    others = picks.with_chosen(@fixed, @candidates, picks.without(chosen, position))
    if escape_from(others) is none { :spare } else { :needed(Set()) }
  }
}

fn escape_from(pins: [Pin]) -> Triple? {
  claim if result is some(motion) {
    contact.is_free(pins, motion.value())
  } else {
    contact.are_tight(pins)
  }

  limits = contact.limits_of(pins)
  proof contact.limits_decide(pins, limits)
  if solver.solve(limits) is :free(motion) { motion } else { none }
}

// Of the candidates that resist the motion, finds the one that it presses into fastest, or the
// earliest of those that tie. Taking just any that resists would creep around the shape.
fn firmest_against(candidates: [Pin], limits: [Triple], motion: Triple) -> Size? {
  proved require contact.are_limits(candidates, limits)
  claim if result is some(at) {
    is_firmest(candidates, motion.value(), at)
  } else {
    every pin in candidates { pin.allows(motion.value()) }
  }

  var firmest: (Size, Firmness)? = none
  for at, pin in candidates {
    invariant if firmest is some((best, greatest)) {
      is_firmest(candidates[..at], motion.value(), best)
        and greatest.is_of(candidates[best], motion.value())
    } else {
      every earlier in candidates[..at] { earlier.allows(motion.value()) }
    }

    proof contact.limits_decide_motion(pin, motion.value())
    if limits[2 * at].side(motion) >= 0 and limits[2 * at + 1].side(motion) >= 0 { continue }
    firmness = Firmness(pin, motion)
    if firmest is some((_, greatest)) and not firmness.exceeds(greatest) { continue }
    if firmest is some((best, _)) {
      proof firmer_than_firmest(candidates, motion.value(), best, at)
    }

    firmest = (at, firmness)
  }

  (try firmest).0
}

// The square of how fast the shape moves into a pin, or minus that if it's moving away. To keep it
// exact, it's `pressing / scale`.
data Firmness { pressing: Integer, scale: Integer }

fn Firmness.new(pin: Pin, motion: Triple) -> Firmness {
  claim result.is_of(pin, motion.value())

  push = pin.push()
  leaving = push.dot(motion)
  prove leaving.value() == pin.normal.value().dot(meaning.velocity(motion.value(), pin.contact.at))
  Firmness { pressing: leaving.neg().mul(leaving.abs()), scale: push.x.pow(2).add(push.y.pow(2)) }
}

fn Firmness.exceeds(self, other: Firmness) -> Bool {
  @pressing.mul(other.scale).compare(other.pressing.mul(@scale)) > 0
}

// Whether the motion presses into one pin faster than into another. Friction has no part in it.
spec fn is_firmer(pin: Pin, other: Pin, motion: Vector) -> Bool {
  opaque
  pressing(pin, motion) * scale_of(other) > pressing(other, motion) * scale_of(pin)
}

// The square of the speed at which the shape moves into the pin, times `scale_of(pin)`. It's
// negative if the shape is moving away.
spec fn pressing(pin: Pin, motion: Vector) -> Int {
  leaving = pin.normal.value().dot(meaning.velocity(motion, pin.contact.at))
  -leaving * leaving.abs()
}

spec fn scale_of(pin: Pin) -> Int {
  normal = pin.normal.value().times(pin.contact.at.value().z)
  normal.dot(normal)
}

// Whether this pin resists the motion, more firmly than any earlier one that does, and at least as
// firmly as any later one.
spec fn is_firmest(pins: [Pin], motion: Vector, best: Int) -> Bool {
  0 <= best < pins.size and not pins[best].allows(motion) and every at, pin in pins {
    pin.allows(motion)
      or if at < best {
        is_firmer(pins[best], pin, motion)
      } else {
        not is_firmer(pin, pins[best], motion)
      }
  }
}

// Whether the shape is held with the chosen candidates, and isn't if any one of them is left out.
internal spec fn just_holds(
  shape: Shape,
  contacts: [Contact],
  candidates: [Contact],
  chosen: [Size],
) -> Bool {
  picks.are_positions(chosen, candidates.size)
    and meaning.holds(shape, picks.joined(contacts, candidates, chosen))
    and every position in 0..chosen.size {
      not meaning.holds(shape, picks.joined(contacts, candidates, chosen.without(position)))
    }
}
