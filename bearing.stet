// The answer to whether some pins bear a load, with its evidence.

part proofs/bearing

import big { Integer }
import ./contact { Contact }
import ./escape
import ./fraction { Fraction }
import ./load { Load, Resultant }
import ./meaning { Bearer, Trial }
import ./plan
import ./shape { Shape }
import ./sharing { Sharing }
import ./solver
import ./support as supporting { Support }
import ./triple { Triple, Vector }
import ./verdict { Force, Motion }

// A load is borne if its balance's usage is at most 1, and overloaded if that's more. It gives way
// if there's no balance, by an escape that the load drives.
pub type LoadVerdict = borne(Balance) | overloaded(Balance) | gives_way(Motion)

// A force for each contact, in the contacts' order and the load's units, which together cancel the
// load. The usage is the greatest effort ÷ strength among them. No other balance has a lower usage,
// or the same usage and less total effort.
pub type Balance {
  pub readonly usage: Fraction,
  pub readonly forces: List<Force>,

  // The usage times `unit`, which the forces share.
  scaled: Integer,
  unit: Integer,
}
  claim @unit.value() > 0 and @usage.is_ratio(@scaled.value(), @unit.value())
  claim every force in @forces { force.unit_value() == @unit.value() }

fn Balance.new(sharing: Sharing) -> Balance {
  claim result.value() == sharing.value()

  forces = sharing.plan.forces.map(force => Force.from_scaled(force, sharing.unit))
  prove forces.map(force => force.value()) == triple.values_of(sharing.plan.forces)
  Balance { usage: sharing.usage(), forces, scaled: sharing.plan.cost.usage, unit: sharing.unit }
}

internal fn judge(supports: [Support], load: Resultant) -> LoadVerdict {
  spec bearers = supporting.bearers_of(supports)
  claim (result is :borne(_)) == meaning.bears(bearers, load.load)
  claim match result {
    :borne(balance) => meaning.is_least(bearers, load.load, balance.value())
      and balance.usage.top() <= balance.usage.bottom()
    :overloaded(balance) => meaning.is_least(bearers, load.load, balance.value())
      and balance.usage.top() > balance.usage.bottom()
    :gives_way(motion) =>
      is_best_driven(supports, load, motion.value()) and not meaning.has_balance(bearers, load.load)
  }

  match attempt(supports, load) {
    :borne(sharing) => :borne(Balance(sharing))
    :overloaded(sharing) => :overloaded(Balance(sharing))
    :gives_way(motion) => :gives_way(best_driven_escape(supports, load, motion))
  }
}

// A verdict without the work of reducing its fractions, or of choosing which escape to show.
internal type Attempt = borne(Sharing) | overloaded(Sharing) | gives_way(Triple)

internal fn attempt(supports: [Support], load: Resultant) -> Attempt {
  claim result.is_true_of(supports, load)

  pins = supporting.pins_of(supports)
  limits = contact.limits_of(pins)
  proof contact.limits_decide(pins, limits)
  if solver.solve_toward(limits, load.total.scaled) is some(motion) {
    proof escape_leaves_no_balance(supports, load, motion.value())
    return :gives_way(motion)
  }

  prove sharing.drives_no_escape(supports, load)
  best = sharing.share(supports, load)
  if best.plan.cost.usage.compare(best.unit) <= 0 { :borne(best) } else { :overloaded(best) }
}

internal fn best_driven_escape(supports: [Support], load: Resultant, known: Triple) -> Motion {
  proved require is_driven(supports, load, known.value())
  claim is_best_driven(supports, load, result.value())

  Motion.from_scaled(escape.best_driven(supporting.pins_of(supports), load.total.scaled, known))
}

internal spec fn Balance.value(self) -> Trial {
  Trial { forces: @forces.map(force => force.value()), usage: @scaled.value(), unit: @unit.value() }
}

internal spec fn is_driven(supports: [Support], load: Resultant, motion: Vector) -> Bool {
  contact.is_free(supporting.pins_in(supports), motion)
    and load.total.value().scaled.dot(motion) > 0
}

internal spec fn is_best_driven(supports: [Support], load: Resultant, motion: Vector) -> Bool {
  escape.is_best_driven(supporting.pins_in(supports), load.total.value().scaled, motion)
}

internal spec fn Attempt.is_true_of(self, supports: [Support], load: Resultant) -> Bool {
  bearers = supporting.bearers_of(supports)
  (self is :borne(_)) == meaning.bears(bearers, load.load) and match self {
    :borne(best) =>
      meaning.is_least(bearers, load.load, best.value()) and best.value().usage <= best.value().unit
    :overloaded(best) =>
      meaning.is_least(bearers, load.load, best.value()) and best.value().usage > best.value().unit
    :gives_way(motion) =>
      is_driven(supports, load, motion.value()) and not meaning.has_balance(bearers, load.load)
  }
}
