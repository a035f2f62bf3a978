// Why a mix of plans is a plan, and why none has more profit than the one that's found.

part of plan

internal proof fn zeros_add_nothing(forces: [Vector]) {
  require every force in forces { force.is_zero() }
  claim meaning.sum_of(forces).is_zero() and meaning.total_effort(forces) == 0
}

spec fn are_mixed(mix: [Vector], a: [Vector], a_weight: Int, b: [Vector], b_weight: Int) -> Bool {
  a.size == mix.size
    and b.size == mix.size
    and every at in 0..mix.size { mix[at] == a[at].times(a_weight).plus(b[at].times(b_weight)) }
}

internal proof fn one_more_force(forces: [Vector], count: Int) {
  require 0 < count <= forces.size
  claim meaning.sum_of(forces[..count])
    == meaning.sum_of(forces[..count - 1]).plus(forces[count - 1])
  claim meaning.total_effort(forces[..count])
    == meaning.total_effort(forces[..count - 1]) + forces[count - 1].effort()
}

proof fn effort_of_a_mix(a: Vector, a_weight: Int, b: Vector, b_weight: Int) {
  require a_weight >= 0, b_weight >= 0
  claim a.times(a_weight).plus(b.times(b_weight)).effort()
    <= a.effort() * a_weight + b.effort() * b_weight
}

proof fn sums_of_a_mix(
  mix: [Vector],
  a: [Vector],
  a_weight: Int,
  b: [Vector],
  b_weight: Int,
  count: Int,
) {
  require are_mixed(mix, a, a_weight, b, b_weight),
    a_weight >= 0,
    b_weight >= 0,
    0 <= count <= mix.size
  claim meaning.sum_of(mix[..count])
    == meaning.sum_of(a[..count]).times(a_weight).plus(meaning.sum_of(b[..count]).times(b_weight))
  claim 0
    <= meaning.total_effort(mix[..count])
    <= meaning.total_effort(a[..count]) * a_weight + meaning.total_effort(b[..count]) * b_weight

  if count > 0 {
    sums_of_a_mix(mix, a, a_weight, b, b_weight, count - 1)
    one_more_force(a, count)
    one_more_force(b, count)
    effort_of_a_mix(a[count - 1], a_weight, b[count - 1], b_weight)
  }
}

proof fn mix_is_borne(support: Support, a: Amount, a_weight: Int, b: Amount, b_weight: Int) {
  require meaning.can_bear(support.value(), a.scaled, a.unit), a_weight >= 0
  require meaning.can_bear(support.value(), b.scaled, b.unit), b_weight >= 0
  claim meaning.can_bear(
    support.value(),
    a.scaled.times(a_weight).plus(b.scaled.times(b_weight)),
    a.unit * a_weight + b.unit * b_weight,
  )

  supporting.borne_in_proportion(
    support,
    a.scaled,
    a.unit,
    a.scaled.times(a_weight),
    a.unit * a_weight,
    a_weight,
    1,
  )
  supporting.borne_in_proportion(
    support,
    b.scaled,
    b.unit,
    b.scaled.times(b_weight),
    b.unit * b_weight,
    b_weight,
    1,
  )
  supporting.sum_is_borne(
    support,
    a.scaled.times(a_weight),
    a.unit * a_weight,
    b.scaled.times(b_weight),
    b.unit * b_weight,
  )
}

internal proof fn mix_is_sound(
  supports: [Support],
  mix: Plan,
  a: Plan,
  a_weight: Int,
  b: Plan,
  b_weight: Int,
) {
  require a.is_sound(supports), b.is_sound(supports), a_weight >= 0, b_weight >= 0
  require mix.is_mix(a, a_weight, b, b_weight)
  claim mix.is_sound(supports)

  (forces, first, second) =
    (triple.values_of(mix.forces), triple.values_of(a.forces), triple.values_of(b.forces))
  prove meaning.are_within(supporting.bearers_of(supports), first, a.cost.usage.value())
  prove meaning.are_within(supporting.bearers_of(supports), second, b.cost.usage.value())
  prove every at, support in supports {
    meaning.can_bear(support.value(), forces[at], mix.cost.usage.value())
  } by {
    mix_is_borne(
      support,
      Amount { scaled: first[at], unit: a.cost.usage.value() },
      a_weight,
      Amount { scaled: second[at], unit: b.cost.usage.value() },
      b_weight,
    )
  }

  sums_of_a_mix(forces, first, a_weight, second, b_weight, forces.size)
  prove forces[..forces.size] == forces
    and first[..forces.size] == first
    and second[..forces.size] == second
  prove meaning.total_effort(first) * a_weight <= a.cost.effort.value() * a_weight
  prove meaning.total_effort(second) * b_weight <= b.cost.effort.value() * b_weight
  prove a.cost.shortfall.value() * a_weight > 0
    or a.total.value().times(a_weight) == meaning.sum_of(first).times(a_weight)
  prove b.cost.shortfall.value() * b_weight > 0
    or b.total.value().times(b_weight) == meaning.sum_of(second).times(b_weight)
}

// Multiplying by a positive number keeps the order.
internal proof fn order_is_kept(a: Vector, b: Vector, factor: Int) {
  require factor > 0
  claim a.times(factor).is_after(b.times(factor)) == a.is_after(b)
}

internal proof fn sign_is_kept(vector: Vector, factor: Int) {
  require factor >= 0
  claim vector.times(factor).is_after_zero() == (factor > 0 and vector.is_after_zero())
}

// Whether a / a_unit is no more than b / b_unit.
internal spec fn is_no_more(a: Vector, a_unit: Int, b: Vector, b_unit: Int) -> Bool {
  opaque
  not a.times(b_unit).is_after(b.times(a_unit))
}

internal proof fn no_more_is_ordered(
  a: Vector,
  a_unit: Int,
  b: Vector,
  b_unit: Int,
  c: Vector,
  c_unit: Int,
) {
  require is_no_more(a, a_unit, b, b_unit),
    is_no_more(b, b_unit, c, c_unit),
    a_unit > 0,
    b_unit > 0,
    c_unit > 0
  claim is_no_more(a, a_unit, c, c_unit)

  order_is_kept(a.times(b_unit), b.times(a_unit), c_unit)
  order_is_kept(b.times(c_unit), c.times(b_unit), a_unit)
  order_is_kept(a.times(c_unit), c.times(a_unit), b_unit)
}

// One pin's profit, which is only charged for its effort.
spec fn Prices.gain(self, force: Vector) -> Vector {
  opaque
  @profit_on(force, costs.vector_of(shortfall: 0, usage: 0, effort: force.effort()))
}

// Whether the pin can bear the offer, and it's as good as doing nothing, or any of these forces.
spec fn Prices.is_best(self, support: Support, others: [Wrench], offer: Offer) -> Bool {
  force = offer.force.value()
  meaning.can_bear(support.value(), force.scaled, force.unit)
    and offer.profit.value() == @gain(force.scaled)
    and not Vector { x: 0, y: 0, z: 0 }.is_after(offer.profit.value())
    and every other in others {
      is_no_more(@gain(other.value().scaled), other.value().unit, offer.profit.value(), force.unit)
    }
}

proof fn one_more_offer(prices: Prices, support: Support, at: Int, best: Offer, offer: Offer) {
  require 0 <= at < support.extremes.size, prices.is_best(support, support.extremes[..at], best)
  require offer.force == support.extremes[at],
    offer.profit.value() == prices.gain(offer.force.value().scaled)

  spec offer_unit = offer.force.value().unit
  spec best_unit = best.force.value().unit
  spec is_better =
    offer.profit.value().times(best_unit).is_after(best.profit.value().times(offer_unit))
  claim prices.is_best(support, support.extremes[..at + 1], if is_better { offer } else { best })

  supporting.extremes_are_full(support)
  if is_better {
    prove every other in support.extremes[..at] {
      is_no_more(
        prices.gain(other.value().scaled),
        other.value().unit,
        offer.profit.value(),
        offer_unit,
      )
    } by {
      no_more_is_ordered(
        prices.gain(other.value().scaled),
        other.value().unit,
        best.profit.value(),
        best_unit,
        offer.profit.value(),
        offer_unit,
      )
    }

    order_is_kept(Vector { x: 0, y: 0, z: 0 }, best.profit.value(), offer_unit)
    order_is_kept(Vector { x: 0, y: 0, z: 0 }, offer.profit.value(), best_unit)
  }
}

// How much more a force gains than it would at a rate of `rate / unit` for its effort, times
// `unit`.
spec fn Prices.excess(self, force: Vector, rate: Vector, unit: Int) -> Vector {
  opaque
  @gain(force).times(unit).plus(rate.times(-force.effort()))
}

proof fn gain_by_saving(prices: Prices, force: Vector) {
  claim prices.gain(force) == prices.saving(force)
    .plus(costs.vector_of(shortfall: 0, usage: 0, effort: -prices.unit.value() * force.effort()))
}

proof fn gain_of_a_span(prices: Prices, span: Span, force: Vector) {
  require span.gives(force)
  claim prices.gain(force).times(span.unit) == prices.gain(span.first)
    .times(span.first_share)
    .plus(prices.gain(span.second).times(span.second_share))

  mix = span.first.times(span.first_share).plus(span.second.times(span.second_share))
  prove force.times(span.unit) == mix
  gain_by_saving(prices, force)
  gain_by_saving(prices, span.first)
  gain_by_saving(prices, span.second)
  charge = -prices.unit.value()
  prove force.effort() * span.unit * charge
    == span.first.effort() * charge * span.first_share
      + span.second.effort() * charge * span.second_share
  prove prices.saving(force).times(span.unit) == prices.saving(mix)
  prove prices.saving(mix) == prices.saving(span.first)
    .times(span.first_share)
    .plus(prices.saving(span.second).times(span.second_share))
}

proof fn span_has_no_excess(prices: Prices, span: Span, force: Vector, rate: Vector, unit: Int) {
  require span.gives(force)
  require not prices.excess(span.first, rate, unit).is_after_zero()
  require not prices.excess(span.second, rate, unit).is_after_zero()
  claim not prices.excess(force, rate, unit).is_after_zero()

  (first, second) = (prices.excess(span.first, rate, unit), prices.excess(span.second, rate, unit))
  gain_of_a_span(prices, span, force)
  prove force.effort() * span.unit
    == span.first.effort() * span.first_share + span.second.effort() * span.second_share
  prove prices.excess(force, rate, unit).times(span.unit)
    == first.times(span.first_share).plus(second.times(span.second_share))
  sign_is_kept(first, span.first_share)
}

// The excess over the best offer's profit for each unit of the pin's strength.
spec fn Prices.excess_over(self, support: Support, best: Offer, force: Vector) -> Vector {
  @excess(
    force,
    best.profit.value().times(support.strength.bottom()),
    best.force.value().unit * support.strength.top(),
  )
}

proof fn direction_has_no_excess(prices: Prices, support: Support, best: Offer, direction: Vector) {
  require prices.is_best(support, support.extremes, best), support.has_direction(direction)
  claim not prices.excess_over(support, best, direction).is_after_zero()

  supporting.direction_is_spanned(support, direction)
  supporting.extremes_are_full(support)
  if support.extremes.first_where(
    extreme => supporting.span_to(extreme.value().scaled, direction).gives(direction)
  ) is some(extreme) {
    (force, unit) = (extreme.value(), best.force.value().unit)
    gap = prices.gain(force.scaled).times(unit).plus(best.profit.value().times(-force.unit))
    prove is_no_more(prices.gain(force.scaled), force.unit, best.profit.value(), unit)
    prove not gap.is_after_zero()
    prove force.scaled.effort() * support.strength.bottom() == force.unit * support.strength.top()
    prove prices.excess_over(support, best, force.scaled) == gap.times(support.strength.top())
    sign_is_kept(gap, support.strength.top())
    span_has_no_excess(
      prices,
      supporting.span_to(force.scaled, direction),
      direction,
      best.profit.value().times(support.strength.bottom()),
      unit * support.strength.top(),
    )
  }
}

proof fn best_beats_every_force(prices: Prices, support: Support, best: Offer, other: Amount) {
  require prices.is_best(support, support.extremes, best),
    meaning.can_bear(support.value(), other.scaled, other.unit)
  claim is_no_more(
    prices.gain(other.scaled),
    other.unit,
    best.profit.value(),
    best.force.value().unit,
  )

  (profit, unit, strength) = (best.profit.value(), best.force.value().unit, support.strength)
  excess = prices.excess_over(support, best, other.scaled)
  if other.scaled.is_zero() {
    prove prices.gain(other.scaled).is_zero()
    prove excess.is_zero()
  } else {
    span = supporting.span_of(support.pin, other.scaled)
    supporting.extremes_span(support, other.scaled)
    direction_has_no_excess(prices, support, best, span.first)
    direction_has_no_excess(prices, support, best, span.second)
    span_has_no_excess(
      prices,
      span,
      other.scaled,
      profit.times(strength.bottom()),
      unit * strength.top(),
    )
  }

  // Strength that's left unused could only have added to the best offer's profit.
  unused = other.unit * strength.top() - other.scaled.effort() * strength.bottom()
  gap = prices.gain(other.scaled).times(unit).plus(profit.times(-other.unit))
  sign_is_kept(profit.times(-1), unused)
  prove gap.times(strength.top()) == excess.plus(profit.times(-1).times(unused))
}

proof fn best_offer_is_a_limit(
  prices: Prices,
  support: Support,
  best: Offer,
  motion: Vector,
  limit: Int,
) {
  spec unit = best.force.value().unit

  require prices.is_best(support, support.extremes, best),
    prices.shortfall.value() == motion.times(-1)
  require limit * unit >= best.profit.shortfall.value()

  claim resists_at_most(support, motion, limit)

  prove every force: Amount {
    if meaning.can_bear(support.value(), force.scaled, force.unit) {
      -force.scaled.dot(motion) <= limit * force.unit
    }
  } by {
    best_beats_every_force(prices, support, best, force)
    gain_by_saving(prices, force.scaled)
    prove force.unit >= 0
    prove -force.scaled.dot(motion) * unit <= best.profit.shortfall.value() * force.unit
  }
}

// Whether the pin can bear the force at this usage, and none gains more for its usage.
spec fn Prices.is_unbeaten(self, support: Support, force: Vector, usage: Int) -> Bool {
  opaque

  claim not result or meaning.can_bear(support.value(), force, usage)

  meaning.can_bear(support.value(), force, usage) and every other: Amount {
    not meaning.can_bear(support.value(), other.scaled, other.unit)
      or is_no_more(@gain(other.scaled), other.unit, @gain(force), usage)
  }
}

proof fn best_is_unbeaten(
  prices: Prices,
  support: Support,
  best: Offer,
  force: Vector,
  usage: Int,
) {
  require prices.is_best(support, support.extremes, best), usage > 0
  require best.force.value().equals(Amount { scaled: force, unit: usage })
  claim prices.is_unbeaten(support, force, usage)

  (offered, unit) = (best.force.value().scaled, best.force.value().unit)
  supporting.borne_in_proportion(support, offered, unit, force, usage, usage, unit)
  span = Span { first: offered, first_share: usage, second: offered, second_share: 0, unit }
  gain_of_a_span(prices, span, force)
  prove every other: Amount {
    if meaning.can_bear(support.value(), other.scaled, other.unit) {
      is_no_more(prices.gain(other.scaled), other.unit, prices.gain(force), usage)
    }
  } by {
    best_beats_every_force(prices, support, best, other)
    no_more_than_its_like(
      prices.gain(other.scaled),
      other.unit,
      best.profit.value(),
      unit,
      prices.gain(force),
      usage,
    )
  }
}

proof fn no_more_than_its_like(
  a: Vector,
  a_unit: Int,
  b: Vector,
  b_unit: Int,
  c: Vector,
  c_unit: Int,
) {
  require is_no_more(a, a_unit, b, b_unit),
    c.times(b_unit) == b.times(c_unit),
    b_unit > 0,
    c_unit > 0
  claim is_no_more(a, a_unit, c, c_unit)

  order_is_kept(a.times(b_unit), b.times(a_unit), c_unit)
  prove b.times(a_unit).times(c_unit) == c.times(a_unit).times(b_unit)
  order_is_kept(a.times(c_unit), c.times(a_unit), b_unit)
}

spec fn Prices.total_gain(self, forces: [Vector]) -> Vector {
  opaque
  @profit_on(
    meaning.sum_of(forces),
    costs.vector_of(shortfall: 0, usage: 0, effort: meaning.total_effort(forces)),
  )
}

proof fn one_more_gain(prices: Prices, forces: [Vector], count: Int) {
  require 0 < count <= forces.size
  claim prices.total_gain(forces[..count])
    == prices.total_gain(forces[..count - 1]).plus(prices.gain(forces[count - 1]))

  one_more_force(forces, count)
}

proof fn gains_add_up(
  prices: Prices,
  a: [Vector],
  a_usage: Int,
  b: [Vector],
  b_usage: Int,
  count: Int,
) {
  require 0 <= count <= a.size, a.size == b.size
  require every at in 0..a.size {
    is_no_more(prices.gain(a[at]), a_usage, prices.gain(b[at]), b_usage)
  }

  claim is_no_more(prices.total_gain(a[..count]), a_usage, prices.total_gain(b[..count]), b_usage)

  if count > 0 {
    gains_add_up(prices, a, a_usage, b, b_usage, count - 1)
    one_more_gain(prices, a, count)
    no_more_adds(
      prices.total_gain(a[..count - 1]),
      prices.gain(a[count - 1]),
      a_usage,
      prices.total_gain(b[..count - 1]),
      prices.gain(b[count - 1]),
      b_usage,
    )
  }
}

proof fn no_more_adds(
  a: Vector,
  more_a: Vector,
  a_unit: Int,
  b: Vector,
  more_b: Vector,
  b_unit: Int,
) {
  require is_no_more(a, a_unit, b, b_unit), is_no_more(more_a, a_unit, more_b, b_unit)
  claim is_no_more(a.plus(more_a), a_unit, b.plus(more_b), b_unit)
}

proof fn unbeaten_forces_decide(prices: Prices, supports: [Support], forces: [Vector], usage: Int) {
  require forces.size == supports.size, usage > 0
  require every at, support in supports { prices.is_unbeaten(support, forces[at], usage) }

  spec profit = prices.profit_on(meaning.sum_of(forces), cost_of(Trial { forces, usage, unit: 1 }))
  claim meaning.are_within(supporting.bearers_of(supports), forces, usage)
  claim profit.is_after_zero() or prices.leave_no_profit(supports)

  prove every trial: Trial {
    if not profit.is_after_zero()
        and meaning.are_within(supporting.bearers_of(supports), trial.forces, trial.usage) {
      not prices.profit_on(meaning.sum_of(trial.forces), cost_of(trial)).is_after_zero()
    }
  } by {
    // Each pin gains no more for its usage than in the best plan, so nor do they all.
    gains_add_up(prices, trial.forces, trial.usage, forces, usage, forces.size)
    no_gain_no_profit(prices, trial, Trial { forces, usage, unit: 1 })
  }
}

// Both are charged for their usage at the same rate.
proof fn no_gain_no_profit(prices: Prices, trial: Trial, best: Trial) {
  spec profit = prices.profit_on(meaning.sum_of(trial.forces), cost_of(trial))
  spec best_profit = prices.profit_on(meaning.sum_of(best.forces), cost_of(best))

  require is_no_more(
    prices.total_gain(trial.forces),
    trial.usage,
    prices.total_gain(best.forces),
    best.usage,
  )
  require trial.usage >= 0, best.usage > 0, not best_profit.is_after_zero()

  claim not profit.is_after_zero()

  prove profit == prices.total_gain(trial.forces)
    .plus(costs.vector_of(shortfall: 0, usage: -prices.unit.value() * trial.usage, effort: 0))
  prove best_profit == prices.total_gain(best.forces)
    .plus(costs.vector_of(shortfall: 0, usage: -prices.unit.value() * best.usage, effort: 0))
  prove not profit.times(best.usage).is_after(best_profit.times(trial.usage))
}
