// Decides whether some pins hold a shape by a margin.

import ./choice
import ./contact { Contact, Pin }
import ./escape
import ./fraction { Fraction }
import ./margin as margins { Allowance }
import ./meaning
import ./shape { Shape }
import ./solver
import ./triple { Triple, Vector }
import ./verdict { Force, Motion }

// `held` and `escapes` are as in a Verdict. `loose` has a motion that slips, where none escapes.
// That motion presses into some contact, but only within the margin.
pub type MarginVerdict = held(List<Force>) | loose(Motion) | escapes(Motion)

// `held` and `escapes` are as in a Choice. `loose` has a motion that slips past the contacts and
// all of the candidates together, where none escapes them.
pub type MarginChoice = held(List<Size>, List<Force>) | loose(Motion) | escapes(Motion)

// Why a margin is refused.
pub type BadMargin = negative

pub BadMargin is Shown {
  fn text(self) -> Text { "the margin is negative" }
}

internal fn judge(pins: [Pin], allowances: [Allowance]) -> MarginVerdict {
  claim if result is :escapes(motion) { escape.is_best(pins, motion.value()) }
  claim if result is :loose(motion) {
    contact.are_tight(pins) and margins.slips(pins, allowances, motion.value())
  }

  claim if result is :held(forces) {
    contact.are_tight(pins)
      and margins.are_firm(pins, allowances)
      and verdict.are_exerted(pins, forces)
      and verdict.are_balanced(forces)
      and verdict.are_scaled(forces)
  }

  match verdict.judge(pins) {
    :escapes(motion) => :escapes(motion)
    :held(forces) => {
      motion = slip_from(pins, allowances) else return :held(forces)
      :loose(Motion.from_scaled(motion))
    }
  }
}

fn slip_from(pins: [Pin], allowances: [Allowance]) -> Triple? {
  claim if result is some(motion) {
    margins.slips(pins, allowances, motion.value())
  } else {
    margins.are_firm(pins, allowances)
  }

  limits = contact.limits_of(pins)
  for at, allowance in allowances {
    invariant every earlier in allowances[..at] {
      every motion: Vector { not earlier.lets_slip(pins, motion) }
    }

    if solver.solve(allowance.ease(pins, limits)) is :free(motion) { return motion }
  }

  none
}

// Whether the shape is held by the margin with the chosen candidates, and isn't if any one of them
// is left out.
internal spec fn just_holds_by(
  shape: Shape,
  contacts: [Contact],
  candidates: [Contact],
  chosen: [Size],
  margin: Fraction,
) -> Bool {
  choice.are_positions(chosen, candidates.size)
    and meaning.holds_by(shape, choice.joined(contacts, candidates, chosen), margin)
    and every position in 0..chosen.size {
      not meaning.holds_by(
        shape,
        choice.joined(contacts, candidates, chosen.without(position)),
        margin,
      )
    }
}
