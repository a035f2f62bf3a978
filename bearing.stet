// The answer to whether some pins bear a load, with its evidence.

import ./contact { Pin }
import ./escape
import ./fraction { Fraction }
import ./load { Resultant }
import ./sharing { Sharing }
import ./solver
import ./support { Support }
import ./triple { Triple }
import ./verdict { Force, Motion }

// A load is borne if its balance's usage is at most 1, and overloaded if that's more. It gives way
// if there's no balance, by an escape that the load drives.
pub type LoadVerdict = borne(Balance) | overloaded(Balance) | gives_way(Motion)

// A force for each contact, in the contacts' order and the load's units, which together cancel the
// load. The usage is the greatest effort ÷ strength among them. No other balance has a lower usage,
// or the same usage and less total effort.
pub type Balance { pub readonly usage: Fraction, pub readonly forces: List<Force> }

fn Balance.new(sharing: Sharing) -> Balance {
  forces = sharing.plan.forces.map(force => Force.from_scaled(force, sharing.unit))
  Balance { usage: sharing.usage(), forces }
}

internal fn judge(supports: [Support], load: Resultant) -> LoadVerdict {
  match attempt(supports, load) {
    :borne(sharing) => :borne(Balance(sharing))
    :overloaded(sharing) => :overloaded(Balance(sharing))
    :gives_way(motion) => :gives_way(best_escape(supports, load, motion))
  }
}

// A verdict without the work of reducing its fractions, or of choosing which escape to show.
internal type Attempt = borne(Sharing) | overloaded(Sharing) | gives_way(Triple)

internal fn attempt(supports: [Support], load: Resultant) -> Attempt {
  limits = contact.limits_of(pins_of(supports))
  if solver.solve_toward(limits, load.total.scaled) is some(motion) { return :gives_way(motion) }

  best = sharing.share(supports, load)
  if best.plan.cost.y.compare(best.unit) <= 0 { :borne(best) } else { :overloaded(best) }
}

internal fn best_escape(supports: [Support], load: Resultant, known: Triple) -> Motion {
  Motion.from_scaled(escape.best_driven(pins_of(supports), load.total.scaled, known))
}

internal fn pins_of(supports: [Support]) -> List<Pin> { supports.map(support => support.pin) }
