// Shares a load among pins, with the least usage and then the least total effort.
//
// This is the simplex method, on whole plans. However many pins there are, the best balance is a
// mix of three plans, since it only has to match the load's x, y and torque. Those three set some
// prices, and while any other plan makes a profit at them, it takes the place of one of the three.

part proofs/progress, proofs/sharing

import big { Integer }
import ./contact
import ./cost { Cost }
import ./fraction { Fraction }
import ./load { Resultant }
import ./meaning { Amount, Trial }
import ./plan { Plan, Prices }
import ./solver
import ./support as supporting { Support }
import ./triple { Triple, Vector }
import ./wrench

// The plan's forces and costs are divided by `unit`. No plan makes a profit at the prices.
internal type Sharing {
  pub readonly plan: Plan,
  pub readonly unit: Integer,
  pub readonly prices: Prices,
}
  claim @unit.value() > 0

internal fn Sharing.usage(self) -> Fraction {
  claim result.is_ratio(@value().usage, @value().unit)

  Fraction.ratio(@plan.cost.usage, @unit)
}

// Three plans whose totals don't lie in one plane, in right-handed order.
data Basis { a: Plan, b: Plan, c: Plan }

// The total that's needed, and two directions that it's nudged in by next to nothing, and by far
// less than that. The nudges break ties, which keeps the search from going round in circles.
data Target { needed: Triple, nudge: Triple, lesser_nudge: Triple }

// Finds the cheapest plan that cancels the load.
internal fn share(supports: [Support], load: Resultant) -> Sharing {
  claim if drives_no_escape(supports, load) {
    meaning.is_least(supporting.bearers_of(supports), load.load, result.value())
  }

  needed = load.total.scaled.neg()
  if needed.is_zero() {
    idle = Sharing {
      plan: Plan.idle(supports),
      unit: load.total.unit,
      prices: Prices.against(needed),
    }

    proof idle_is_least(supports, load, idle)
    return idle
  }

  nudge = solver.perpendicular(needed)
  target = Target { needed, nudge, lesser_nudge: needed.cross(nudge) }
  var basis = Basis {
    a: Plan.made_up(supports, target.needed),
    b: Plan.made_up(supports, target.nudge),
    c: Plan.made_up(supports, target.lesser_nudge),
  }

  proof start_is_feasible(basis.value(), target)
  spec limit = max(plan.size_limit(supports), target.norm())
  loop {
    decreases basis.value().potential(target, limit)
    invariant basis.value().is_within(limit)
    invariant basis.is_sound(supports) and basis.value().is_feasible(target)

    prices = basis.prices()
    entering = prices.best_plan(supports)
    if not prices.profit(entering.total, entering.cost).exceeds(Cost.zero()) {
      best = Sharing { plan: basis.mix_for(needed), unit: prices.unit.mul(load.total.unit), prices }
      proof no_profit_is_least(supports, load, basis.value(), best)
      return best
    }

    proof profit_drains_a_stock(basis.value(), prices, entering)
    spec (before, admitted) = (basis.value(), entering)
    basis.admit(entering, target)
    proof potential_falls(before, basis.value(), admitted, prices, target, limit)
  }
}

// For each plan, a vector whose dot product with any total is that plan's share of it, times the
// volume of the basis (Cramer's rule).
fn Basis.normals(self) -> [Triple; 3] {
  [@b.total.cross(@c.total), @c.total.cross(@a.total), @a.total.cross(@b.total)]
}

// The prices at which each of the three plans just breaks even.
fn Basis.prices(self) -> Prices {
  claim @value().sets(result)

  normals = @normals()
  proof weighted_normals_set(@value())
  Prices {
    shortfall: weighted(normals, @a.cost.shortfall, @b.cost.shortfall, @c.cost.shortfall),
    usage: weighted(normals, @a.cost.usage, @b.cost.usage, @c.cost.usage),
    effort: weighted(normals, @a.cost.effort, @b.cost.effort, @c.cost.effort),
    unit: @a.total.dot(normals[0]),
  }
}

fn weighted(normals: [Triple; 3], a: Integer, b: Integer, c: Integer) -> Triple {
  claim result.value() == weighted_value(
    normals[0].value(),
    normals[1].value(),
    normals[2].value(),
    a.value(),
    b.value(),
    c.value(),
  )

  normals[0].times(a).plus(normals[1].times(b)).plus(normals[2].times(c))
}

// Mixes in more and more of the new plan, until one of the three is used up and gives it its place.
fn Basis.admit(edit self, take entering: Plan, target: Target) {
  proved require @value().is_feasible(target) and @value().is_drained_by(entering)
  claim @value().is_feasible(target) and (old self).value().leads_to(@value(), old entering, target)
  claim (@a == old @a or @a == old entering)
    and (@b == old @b or @b == old entering)
    and (@c == old @c or @c == old entering)

  proof a_stock_runs_out(@value(), entering, target)
  normals = @normals()
  a = Stock(normals[0], entering, target)
  b = Stock(normals[1], entering, target)
  c = Stock(normals[2], entering, target)
  prove a.value() == @value().stock(entering, target)
  prove b.value() == @value().rotated().stock(entering, target)
  prove c.value() == @value().rotated().rotated().stock(entering, target)
  spec admitted = entering
  if a.runs_out_by(b) and a.runs_out_by(c) {
    @a = entering
  } else if b.runs_out_by(a) and b.runs_out_by(c) {
    @b = entering
  } else {
    @c = entering
  }

  proof still_feasible((old self).value(), @value(), admitted, target)
}

// A plan's share of each part of the target, and how fast a new plan uses that up.
data Stock { amount: Triple, drain: Integer }

fn Stock.new(normal: Triple, entering: Plan, target: Target) -> Stock {
  amount = Triple {
    x: target.needed.dot(normal),
    y: target.nudge.dot(normal),
    z: target.lesser_nudge.dot(normal),
  }

  Stock { amount, drain: entering.total.dot(normal) }
}

// Whether this stock runs out, and no later than the other does.
fn Stock.runs_out_by(self, other: Stock) -> Bool {
  claim result == @value().runs_out_by(other.value())

  @drain.sign() > 0
    and (other.drain.sign() <= 0
      or not @amount.times(other.drain).is_after(other.amount.times(@drain)))
}

// The mix of the three plans whose total is this one, times the volume of the basis.
fn Basis.mix_for(self, total: Triple) -> Plan {
  proved require @a.forces.size == @b.forces.size and @a.forces.size == @c.forces.size
  claim result.total.value() == total.value().times(@value().volume())
  claim result.cost.value() == @value().cost_of(total.value())
  claim every supports: [Support] {
    if @is_sound(supports) and @value().spans(total.value()) { result.is_sound(supports) }
  }

  normals = @normals()
  (a, b, c) = (total.dot(normals[0]), total.dot(normals[1]), total.dot(normals[2]))
  prove a.value() == @value().share_of(total.value())
  prove b.value() == @value().rotated().share_of(total.value())
  prove c.value() == @value().rotated().rotated().share_of(total.value())
  pair = @a.mixed(a, @b, b)
  mix = pair.mixed(Integer.from_int(1), @c, c)
  proof shares_add_up(@value(), total.value())
  prove mix.total.value() == pair.total.value().plus(@c.total.value().times(c.value()))
  prove mix.cost.value() == pair.cost.value().plus(@c.cost.value().times(c.value()))
  prove every supports: [Support] {
    if @is_sound(supports) and @value().spans(total.value()) { mix.is_sound(supports) }
  } by {
    plan.mix_is_sound(supports, pair, @a, a.value(), @b, b.value())
    plan.mix_is_sound(supports, mix, pair, 1, @c, c.value())
  }

  mix
}

internal spec fn Sharing.value(self) -> Trial {
  Trial {
    forces: triple.values_of(@plan.forces),
    usage: @plan.cost.usage.value(),
    unit: @unit.value(),
  }
}

internal spec fn drives_no_escape(supports: [Support], load: Resultant) -> Bool {
  every motion: Vector {
    load.total.value().scaled.dot(motion) <= 0
      or any support in supports { not support.pin.allows(motion) }
  }
}
