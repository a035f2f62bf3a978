// Shares a load among pins, with the least usage and then the least total effort.
//
// This is the simplex method, on whole plans. However many pins there are, the best balance is a
// mix of three plans, since it only has to match the load's x, y and torque. Those three set some
// prices, and while any other plan makes a profit at them, it takes the place of one of the three.

import arrays
import big { Integer }
import ./fraction { Fraction }
import ./plan { Plan, Prices }
import ./solver
import ./support { Support }
import ./triple { Triple }
import ./wrench { Wrench }

// The plan's forces and costs are divided by `unit`. No plan makes a profit at the prices.
internal data Sharing { plan: Plan, unit: Integer, prices: Prices }

internal fn Sharing.usage(self) -> Fraction { Fraction.ratio(@plan.cost.y, @unit) }

// Three plans whose totals don't lie in one plane, in right-handed order.
data Basis { a: Plan, b: Plan, c: Plan }

// The total that's needed, and two directions that it's nudged in by next to nothing, and by far
// less than that. The nudges break ties, which keeps the search from going round in circles.
data Target { needed: Triple, nudge: Triple, lesser_nudge: Triple }

// Finds the cheapest plan that cancels the load.
internal fn share(supports: [Support], load: Wrench) -> Sharing {
  needed = load.scaled.neg()
  if needed.is_zero() {
    return Sharing { plan: Plan.idle(supports), unit: load.unit, prices: Prices.against(needed) }
  }

  nudge = solver.perpendicular(needed)
  target = Target { needed, nudge, lesser_nudge: needed.cross(nudge) }
  var basis = Basis {
    a: Plan.made_up(supports, target.needed),
    b: Plan.made_up(supports, target.nudge),
    c: Plan.made_up(supports, target.lesser_nudge),
  }

  loop {
    prices = basis.prices()
    entering = prices.best_plan(supports)
    if not prices.profit(entering.total, entering.cost).is_after(Triple(0, 0, 0)) {
      return Sharing { plan: basis.mix_for(needed), unit: prices.unit.mul(load.unit), prices }
    }

    basis.admit(entering, target)
  }
}

// For each plan, a vector whose dot product with any total is that plan's share of it, times the
// volume of the basis (Cramer's rule).
fn Basis.normals(self) -> [Triple; 3] {
  [@b.total.cross(@c.total), @c.total.cross(@a.total), @a.total.cross(@b.total)]
}

// The prices at which each of the three plans just breaks even.
fn Basis.prices(self) -> Prices {
  normals = @normals()
  Prices {
    shortfall: weighted(normals, @a.cost.x, @b.cost.x, @c.cost.x),
    usage: weighted(normals, @a.cost.y, @b.cost.y, @c.cost.y),
    effort: weighted(normals, @a.cost.z, @b.cost.z, @c.cost.z),
    unit: @a.total.dot(normals[0]),
  }
}

fn weighted(normals: [Triple; 3], a: Integer, b: Integer, c: Integer) -> Triple {
  normals[0].times(a).plus(normals[1].times(b)).plus(normals[2].times(c))
}

// Mixes in more and more of the new plan, until one of the three is used up and gives it its place.
fn Basis.admit(edit self, take entering: Plan, target: Target) {
  [a, b, c] = arrays.map(@normals(), normal => Stock {
    amount: Triple {
      x: target.needed.dot(normal),
      y: target.nudge.dot(normal),
      z: target.lesser_nudge.dot(normal),
    },
    drain: entering.total.dot(normal),
  })

  if a.runs_out_by(b) and a.runs_out_by(c) {
    @a = entering
  } else if b.runs_out_by(a) and b.runs_out_by(c) {
    @b = entering
  } else {
    @c = entering
  }
}

// A plan's share of each part of the target, and how fast a new plan uses that up.
data Stock { amount: Triple, drain: Integer }

// Whether this stock runs out, and no later than the other does.
fn Stock.runs_out_by(self, other: Stock) -> Bool {
  @drain.sign() > 0
    and (other.drain.sign() <= 0
      or not @amount.times(other.drain).is_after(other.amount.times(@drain)))
}

// The mix of the three plans whose total is this one, times the volume of the basis.
fn Basis.mix_for(self, total: Triple) -> Plan {
  proved require @a.forces.size == @b.forces.size and @a.forces.size == @c.forces.size

  [a, b, c] = arrays.map(@normals(), normal => total.dot(normal))
  @a.mixed(a, @b, b).mixed(Integer.from_int(1), @c, c)
}
