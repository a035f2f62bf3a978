// Decides whether some pins hold a shape by a margin, and picks extra pins that do.

part proofs/slip

import big { Integer }
import ./choice
import ./contact { Contact, Pin }
import ./escape
import ./fraction { Fraction }
import ./margin as margins { Allowance, MarginChoice, MarginVerdict }
import ./meaning
import ./picks
import ./shape { Shape }
import ./solver
import ./spares { Finding, Goal }
import ./triple { Triple, Vector }
import ./verdict { Motion }

internal fn judge(pins: [Pin], allowances: [Allowance]) -> MarginVerdict {
  claim if result is :escapes(motion) { escape.is_best(pins, motion.value()) }
  claim if result is :loose(motion) {
    contact.are_tight(pins) and margins.slips(pins, allowances, motion.value())
  }

  claim if result is :held(forces) {
    contact.are_tight(pins)
      and margins.are_firm(pins, allowances)
      and verdict.are_exerted(pins, forces)
      and verdict.are_balanced(forces)
      and verdict.are_scaled(forces)
  }

  match verdict.judge(pins) {
    :escapes(motion) => :escapes(motion)
    :held(forces) => {
      motion = slip_from(pins, allowances) else return :held(forces)
      :loose(Motion.from_scaled(motion))
    }
  }
}

// Starts from the picks that leave no escape, adds more until nothing slips, and then drops those
// that later ones made spare.
internal fn pick(fixed: [Pin], candidates: [Pin], allowances: [Allowance]) -> MarginChoice {
  proved require margins.let_escapes_slip(allowances)
  claim if result is :escapes(motion) { escape.is_best(fixed + candidates, motion.value()) }
  claim if result is :loose(motion) {
    contact.are_tight(fixed + candidates)
      and margins.slips(fixed + candidates, allowances, motion.value())
  }

  claim if result is :held(positions, forces) {
    spares.are_just_enough(NoSlip { fixed, candidates, allowances }, positions)
      and contact.are_tight(picks.joined(fixed, candidates, positions))
      and verdict.are_exerted(picks.joined(fixed, candidates, positions), forces)
      and verdict.are_balanced(forces)
      and verdict.are_scaled(forces)
  }

  var chosen = match choice.pick(fixed, candidates) {
    :escapes(motion) => return :escapes(motion)
    :held(positions, _) => positions
  }

  // This is settled first, since finding it out one pick at a time can take thousands of them.
  if slip_from(fixed + candidates, allowances) is some(motion) {
    return :loose(Motion.from_scaled(motion))
  }

  goal = NoSlip { fixed, candidates, allowances }
  block_slips(fixed, candidates, allowances, edit chosen)
  spec unsorted = chosen
  chosen.sort()
  proof more_stay_firm(fixed, candidates, unsorted, chosen, allowances)
  proof more_never_slip(goal)
  spares.drop(goal, edit chosen)

  pins = picks.with_chosen(fixed, candidates, chosen)
  proof margins.firm_is_tight(pins, allowances)
  :held(forces) = verdict.judge(pins) else panic("no motion escapes the chosen pins")
  :held(chosen, forces)
}

// The goal that no motion slips past the fixed pins and the picks.
internal data NoSlip { fixed: [Pin], candidates: [Pin], allowances: [Allowance] }

pub NoSlip is Goal {
  spec fn candidate_count(self) -> Int { @candidates.size }

  spec fn is_met(self, chosen: [Size]) -> Bool {
    leave_no_slip(@fixed, @candidates, chosen, @allowances)
  }

  fn try_without(self, chosen: [Size], position: Size) -> Finding {
    others = picks.with_chosen(@fixed, @candidates, picks.without(chosen, position))
    if slip_from(others, @allowances) is none { :spare } else { :needed(Set()) }
  }
}

// Takes the allowances in turn, since more picks never undo a hold. A pick resists a motion that
// slips past all the earlier ones, so none is picked twice.
fn block_slips(fixed: [Pin], candidates: [Pin], allowances: [Allowance], edit chosen: List<Size>) {
  proved require margins.are_firm(fixed + candidates, allowances)
  proved require picks.are_distinct(chosen, candidates.size)
  claim picks.are_distinct(chosen, candidates.size)
    and leave_no_slip(fixed, candidates, chosen, allowances)

  limits = contact.limits_of(candidates)
  for done in 0..allowances.size {
    // Nothing slips within the allowances that are done.
    invariant leave_no_slip(fixed, candidates, chosen, allowances[..done])
    invariant picks.are_distinct(chosen, candidates.size)

    current = allowances[done..done + 1]
    while slip_from(picks.with_chosen(fixed, candidates, chosen), current) is some(motion) {
      decreases candidates.size - chosen.size

      spec before = chosen
      proof a_new_pick_blocks(fixed, candidates, chosen, current[0], motion.value())
      chosen.push(most_pressed(candidates, limits, motion) else panic("some candidate blocks it"))
      proof pigeonhole_in_range(chosen, at => Int(at), 0, candidates.size)
      proof more_stay_firm(fixed, candidates, before, chosen, allowances[..done])
    }
  }
}

// Finds the pin with the greatest press, or the earliest of those that tie. The one that the shape
// moves into fastest may barely exceed the margin, and picking those would creep around the shape.
fn most_pressed(pins: [Pin], limits: [Triple], motion: Triple) -> Size? {
  proved require contact.are_limits(pins, limits)
  claim if result is some(at) { is_most_pressed(pins, motion.value(), at) } else { pins.is_empty() }

  var most: (Size, Press)? = none
  for at, pin in pins {
    invariant if most is some((best, greatest)) {
      is_most_pressed(pins[..at], motion.value(), best)
        and greatest.is_of(pins[best], motion.value())
    } else {
      at == 0
    }

    proof contact.press_by_limits(pin, motion.value())
    (left, right) = (limits[2 * at].dot(motion), limits[2 * at + 1].dot(motion))
    least = if left.compare(right) < 0 { left } else { right }
    press = Press { amount: least.neg(), unit: pin.unit() }
    if most is some((best, greatest)) {
      proof one_more_press(pins, motion.value(), best, at)
      if not press.exceeds(greatest) { continue }
    }

    most = (at, press)
  }

  (try most).0
}

// A motion's press on a pin. To keep it exact, it's `amount / unit`.
data Press { amount: Integer, unit: Integer }

fn Press.exceeds(self, other: Press) -> Bool {
  @amount.mul(other.unit).compare(other.amount.mul(@unit)) > 0
}

internal fn slip_from(pins: [Pin], allowances: [Allowance]) -> Triple? {
  claim if result is some(motion) {
    margins.slips(pins, allowances, motion.value())
  } else {
    margins.are_firm(pins, allowances)
  }

  limits = contact.limits_of(pins)
  for allowance in allowances {
    if solver.solve(allowance.ease(pins, limits)) is :free(motion) { return motion }
  }

  none
}

spec fn presses_more(pin: Pin, other: Pin, motion: Vector) -> Bool {
  opaque
  pin.press(motion) * other.unit_value() > other.press(motion) * pin.unit_value()
}

spec fn is_most_pressed(pins: [Pin], motion: Vector, best: Int) -> Bool {
  0 <= best < pins.size and every at, pin in pins {
    not presses_more(pin, pins[best], motion)
      and (at >= best or presses_more(pins[best], pin, motion))
  }
}

// Whether the shape is held by the margin with the chosen candidates, and isn't if any one of them
// is left out.
internal spec fn just_holds_by(
  shape: Shape,
  contacts: [Contact],
  candidates: [Contact],
  chosen: [Size],
  margin: Fraction,
) -> Bool {
  picks.are_positions(chosen, candidates.size)
    and meaning.holds_by(shape, picks.joined(contacts, candidates, chosen), margin)
    and every position in 0..chosen.size {
      not meaning.holds_by(
        shape,
        picks.joined(contacts, candidates, chosen.without(position)),
        margin,
      )
    }
}
