// Plans, which give each pin a force, and the search for the plan that's worth most at some prices.

import big { Integer }
import ./support { Support }
import ./triple { Triple }
import ./wrench { Wrench }

// A force for each pin, and their total. Only the proportions of a plan's numbers matter.
//
// Its cost has three parts, of which each only breaks ties in the one before. x is how much of the
// total is made up and comes from no pin, y is the usage, and z is the total effort.
internal type Plan {
  pub readonly forces: List<Triple>,
  pub readonly total: Triple,
  pub readonly cost: Triple,
}

internal fn Plan.idle(supports: [Support]) -> Plan {
  nothing = Triple(0, 0, 0)
  Plan { forces: List.filled(supports.size, nothing), total: nothing, cost: nothing }
}

// A plan whose pins do nothing, so that all of its total is made up.
internal fn Plan.made_up(supports: [Support], total: Triple) -> Plan {
  Plan { ..Plan.idle(supports), total, cost: Triple(1, 0, 0) }
}

internal fn Plan.mixed(self, weight: Integer, other: Plan, other_weight: Integer) -> Plan {
  proved require @forces.size == other.forces.size

  Plan {
    forces: List.filled_by(
      @forces.size,
      at => @forces[at].times(weight).plus(other.forces[at].times(other_weight)),
    ),
    total: @total.times(weight).plus(other.total.times(other_weight)),
    cost: @cost.times(weight).plus(other.cost.times(other_weight)),
  }
}

// A motion for each part of a cost. The work that a force does in it, divided by `unit`, is how
// much of that part the force saves.
internal data Prices { shortfall: Triple, usage: Triple, effort: Triple, unit: Integer }

// The prices at which a force is only worth how much it resists the motion.
internal fn Prices.against(motion: Triple) -> Prices {
  nothing = Triple(0, 0, 0)
  Prices { shortfall: motion.neg(), usage: nothing, effort: nothing, unit: Integer.from_int(0) }
}

// What a force with this cost would save beyond its cost, times the prices' unit.
internal fn Prices.profit(self, force: Triple, cost: Triple) -> Triple {
  saving = Triple { x: @shortfall.dot(force), y: @usage.dot(force), z: @effort.dot(force) }
  saving.plus(cost.times(@unit).neg())
}

// A force that a pin could exert, with its profit, which is over the same unit as the force.
internal data Offer { force: Wrench, profit: Triple }

internal fn Offer.beats(self, other: Offer) -> Bool {
  @profit.times(other.force.unit).is_after(other.profit.times(@force.unit))
}

// Finds the pin's most profitable force. The usage isn't charged, since all of the pins share it.
internal fn Prices.best_offer(self, support: Support) -> Offer {
  var best = Offer { force: Wrench(Triple(0, 0, 0), Integer.from_int(1)), profit: Triple(0, 0, 0) }
  for force in support.extremes {
    cost = Triple(0, 0, 1).times(force.scaled.effort())
    offer = Offer { force, profit: @profit(force.scaled, cost) }
    if offer.beats(best) { best = offer }
  }

  best
}

// Finds the plan that has the most profit for its usage. Each pin can make its choice alone.
internal fn Prices.best_plan(self, supports: [Support]) -> Plan {
  offers = supports.map(support => @best_offer(support).force)
  usage = wrench.common_unit(offers)
  var forces = List<Triple>(), total = Triple(0, 0, 0), effort = Integer.from_int(0)
  for offer in offers {
    force = offer.scaled_by(usage)
    total = total.plus(force)
    effort = effort.add(force.effort())
    forces.push(force)
  }

  Plan { forces, total, cost: Triple { x: Integer.from_int(0), y: usage, z: effort } }
}
