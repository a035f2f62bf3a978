// Plans, which give each pin a force, and the search for the plan that's worth most at some prices.

part proofs/plan, proofs/plan_size

import big { Integer }
import ./cost as costs { Cost }
import ./meaning { Amount, Trial }
import ./support as supporting { Span, Support }
import ./triple { Triple, Vector }
import ./wrench { Wrench }

// A force for each pin, and their total. Only the proportions of a plan's numbers matter.
internal type Plan {
  pub readonly forces: List<Triple>,
  pub readonly total: Triple,
  pub readonly cost: Cost,
}

internal fn Plan.idle(supports: [Support]) -> Plan {
  claim result.is_sound(supports)
    and result.total.value().is_zero()
    and result.cost.value().is_zero()

  nothing = Triple(0, 0, 0)
  forces = List.filled(supports.size, nothing)
  proof zeros_add_nothing(triple.values_of(forces))
  Plan { forces, total: nothing, cost: Cost.zero() }
}

// A plan whose pins do nothing, so that all of its total is made up.
internal fn Plan.made_up(supports: [Support], total: Triple) -> Plan {
  claim result.is_sound(supports) and result.total == total
  claim result.cost.value() == costs.vector_of(shortfall: 1, usage: 0, effort: 0)

  Plan {
    ..Plan.idle(supports),
    total,
    cost: Cost { ..Cost.zero(), shortfall: Integer.from_int(1) },
  }
}

internal fn Plan.mixed(self, weight: Integer, other: Plan, other_weight: Integer) -> Plan {
  proved require @forces.size == other.forces.size
  claim result.is_mix(self, weight.value(), other, other_weight.value())

  Plan {
    forces: List.filled_by(
      @forces.size,
      at => @forces[at].times(weight).plus(other.forces[at].times(other_weight)),
    ),
    total: @total.times(weight).plus(other.total.times(other_weight)),
    cost: @cost.times(weight).plus(other.cost.times(other_weight)),
  }
}

// A motion for each part of a cost. The work that a force does in it, divided by `unit`, is how
// much of that part the force saves.
internal data Prices { shortfall: Triple, usage: Triple, effort: Triple, unit: Integer }

// The prices at which a force is only worth how much it resists the motion.
internal fn Prices.against(motion: Triple) -> Prices {
  nothing = Triple(0, 0, 0)
  Prices { shortfall: motion.neg(), usage: nothing, effort: nothing, unit: Integer.from_int(0) }
}

// What a force with this cost would save beyond its cost, times the prices' unit.
internal fn Prices.profit(self, force: Triple, cost: Cost) -> Cost {
  claim result.value() == @profit_on(force.value(), cost.value())

  saving = Cost {
    shortfall: @shortfall.dot(force),
    usage: @usage.dot(force),
    effort: @effort.dot(force),
  }

  saving.minus(cost.times(@unit))
}

// A force that a pin could exert, with its profit, which is over the same unit as the force.
internal data Offer { force: Wrench, profit: Cost }

internal fn Offer.beats(self, other: Offer) -> Bool {
  @profit.times(other.force.unit).exceeds(other.profit.times(@force.unit))
}

// Finds the pin's most profitable force. The usage isn't charged, since all of the pins share it.
internal fn Prices.best_offer(self, support: Support) -> Offer {
  claim @is_best(support, support.extremes, result) and is_offered(support, result.force)

  var best = Offer { force: Wrench(Triple(0, 0, 0), Integer.from_int(1)), profit: Cost.zero() }
  for at, force in support.extremes {
    invariant @is_best(support, support.extremes[..at], best) and is_offered(support, best.force)

    cost = Cost { ..Cost.zero(), effort: force.scaled.effort() }
    offer = Offer { force, profit: @profit(force.scaled, cost) }
    proof one_more_offer(self, support, at, best, offer)
    if offer.beats(best) { best = offer }
  }

  best
}

// The most work that the pin can resist in a motion, within its strength. It's rounded up, since an
// exact sum over many pins can be very long.
internal fn most_resisted(support: Support, motion: Triple) -> Integer {
  claim resists_at_most(support, motion.value(), result.value())

  prices = Prices.against(motion)
  offer = prices.best_offer(support)
  limit = rounded_up(offer.profit.shortfall, offer.force.unit)
  proof best_offer_is_a_limit(prices, support, offer, motion.value(), limit.value())
  limit
}

internal fn rounded_up(amount: Integer, unit: Integer) -> Integer {
  proved require unit.value() > 0
  claim result.value() * unit.value() >= amount.value()

  amount.div_rounded(unit, :ceiling) else panic("a unit isn't zero")
}

// Finds the plan that has the most profit for its usage. Each pin can make its choice alone.
internal fn Prices.best_plan(self, supports: [Support]) -> Plan {
  claim result.is_sound(supports)
  claim result.total.value().norm() <= size_limit(supports)
    and result.cost.value().norm() <= size_limit(supports)
  claim @profit_on(result.total.value(), result.cost.value()).is_after_zero()
    or @leave_no_profit(supports)

  offers = supports.map(support => @best_offer(support))
  usage = wrench.common_unit(offers.map(offer => offer.force))
  proof units_are_small(supports, offers.map(offer => offer.force), supports.size)
  var forces = List<Triple>(), total = Triple(0, 0, 0), effort = Integer.from_int(0)
  for at, offer in offers {
    invariant forces.size == at and total.value() == meaning.sum_of(triple.values_of(forces))
    invariant effort.value() == meaning.total_effort(triple.values_of(forces))
    invariant max(total.value().norm(), effort.value()) <= at * force_limit(supports)
    invariant every done in 0..at {
      @is_unbeaten(supports[done], forces[done].value(), usage.value())
    }

    force = offer.force.scaled_by(usage)
    proof scaled_offer_is_small(supports, at, offer.force, force.value(), usage.value())
    proof best_is_unbeaten(self, supports[at], offer, force.value(), usage.value())
    total = total.plus(force)
    effort = effort.add(force.effort())
    forces.push(force)
  }

  proof unbeaten_forces_decide(self, supports, triple.values_of(forces), usage.value())
  Plan { forces, total, cost: Cost { shortfall: Integer.from_int(0), usage, effort } }
}

// Whether the pins can bear the forces, and the plan understates none of its costs.
internal spec fn Plan.is_sound(self, supports: [Support]) -> Bool {
  opaque

  claim not result
    or (@forces.size == supports.size
      and @cost.shortfall.value() >= 0
      and @cost.usage.value() >= 0
      and @cost.effort.value() >= 0)

  (forces, shortfall) = (triple.values_of(@forces), @cost.shortfall.value())
  meaning.are_within(supporting.bearers_of(supports), forces, @cost.usage.value())
    and 0 <= meaning.total_effort(forces) <= @cost.effort.value()
    and (shortfall > 0 or (shortfall == 0 and @total.value() == meaning.sum_of(forces)))
}

internal spec fn Plan.is_mix(self, a: Plan, a_weight: Int, b: Plan, b_weight: Int) -> Bool {
  @total.value() == a.total.value().times(a_weight).plus(b.total.value().times(b_weight))
    and @cost.value() == a.cost.value().times(a_weight).plus(b.cost.value().times(b_weight))
    and are_mixed(
      triple.values_of(@forces),
      triple.values_of(a.forces),
      a_weight,
      triple.values_of(b.forces),
      b_weight,
    )
}

internal spec fn Prices.saving(self, force: Vector) -> Vector {
  costs.vector_of(
    @shortfall.value().dot(force),
    @usage.value().dot(force),
    @effort.value().dot(force),
  )
}

internal spec fn Prices.profit_on(self, force: Vector, cost: Vector) -> Vector {
  opaque
  @saving(force).plus(cost.times(-@unit.value()))
}

// Whether no forces that the pins can bear save more than they cost.
internal spec fn Prices.leave_no_profit(self, supports: [Support]) -> Bool {
  every trial: Trial {
    not meaning.are_within(supporting.bearers_of(supports), trial.forces, trial.usage)
      or not @profit_on(meaning.sum_of(trial.forces), cost_of(trial)).is_after_zero()
  }
}

// Whether the pin resists no more work than the limit times its usage, which is an Amount's unit.
internal spec fn resists_at_most(support: Support, motion: Vector, limit: Int) -> Bool {
  limit >= 0 and every force: Amount {
    not meaning.can_bear(support.value(), force.scaled, force.unit)
      or -force.scaled.dot(motion) <= limit * force.unit
  }
}

internal spec fn cost_of(trial: Trial) -> Vector {
  costs.vector_of(shortfall: 0, usage: trial.usage, effort: meaning.total_effort(trial.forces))
}
