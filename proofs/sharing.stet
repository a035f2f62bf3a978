// Why the three plans always mix to the target, and why the last such mix is the cheapest.

part of sharing

// The totals and costs of a basis's three plans.
spec data Frame { a: Vector, b: Vector, c: Vector, a_cost: Vector, b_cost: Vector, c_cost: Vector }

spec fn Basis.value(self) -> Frame {
  Frame {
    a: @a.total.value(),
    b: @b.total.value(),
    c: @c.total.value(),
    a_cost: @a.cost.value(),
    b_cost: @b.cost.value(),
    c_cost: @c.cost.value(),
  }
}

spec fn Basis.is_sound(self, supports: [Support]) -> Bool {
  @a.is_sound(supports) and @b.is_sound(supports) and @c.is_sound(supports)
}

spec fn Frame.rotated(self) -> Frame {
  Frame { a: @b, b: @c, c: @a, a_cost: @b_cost, b_cost: @c_cost, c_cost: @a_cost }
}

// How much of the first plan a total has in it, times the volume.
spec fn Frame.share_of(self, total: Vector) -> Int {
  opaque
  total.dot(@b.cross(@c))
}

spec fn Frame.volume(self) -> Int { @share_of(@a) }

spec fn Frame.spans(self, total: Vector) -> Bool {
  @share_of(total) >= 0
    and @rotated().share_of(total) >= 0
    and @rotated().rotated().share_of(total) >= 0
}

// What the mix with this total costs, times the volume.
spec fn Frame.cost_of(self, total: Vector) -> Vector {
  @a_cost.times(@share_of(total))
    .plus(@b_cost.times(@rotated().share_of(total)))
    .plus(@c_cost.times(@rotated().rotated().share_of(total)))
}

spec fn Frame.sets(self, prices: Prices) -> Bool {
  prices.unit.value() == @volume()
    and every total: Vector { prices.saving(total) == @cost_of(total) }
}

// The first plan's share of each part of the target.
spec fn Frame.amount(self, target: Target) -> Vector {
  Vector {
    x: @share_of(target.needed.value()),
    y: @share_of(target.nudge.value()),
    z: @share_of(target.lesser_nudge.value()),
  }
}

spec fn Target.volume(self) -> Int {
  @needed.value().dot(@nudge.value().cross(@lesser_nudge.value()))
}

// Whether the nudged target takes some of each plan.
spec fn Frame.is_feasible(self, target: Target) -> Bool {
  @volume() > 0
    and target.volume() > 0
    and @amount(target).is_after_zero()
    and @rotated().amount(target).is_after_zero()
    and @rotated().rotated().amount(target).is_after_zero()
}

spec fn Frame.is_drained_by(self, entering: Plan) -> Bool {
  total = entering.total.value()
  @share_of(total) > 0 or @rotated().share_of(total) > 0 or @rotated().rotated().share_of(total) > 0
}

spec data Level { amount: Vector, drain: Int }

spec fn Stock.value(self) -> Level { Level { amount: @amount.value(), drain: @drain.value() } }

spec fn Level.runs_out_by(self, other: Level) -> Bool {
  @drain > 0 and (other.drain <= 0 or plan.is_no_more(@amount, @drain, other.amount, other.drain))
}

spec fn Frame.stock(self, entering: Plan, target: Target) -> Level {
  Level { amount: @amount(target), drain: @share_of(entering.total.value()) }
}

// Whether the first plan's stock is the first to run out.
spec fn Frame.is_leaving(self, entering: Plan, target: Target) -> Bool {
  @stock(entering, target).runs_out_by(@rotated().stock(entering, target))
    and @stock(entering, target).runs_out_by(@rotated().rotated().stock(entering, target))
}

spec fn Frame.is_pivot(self, next: Frame, entering: Plan, target: Target) -> Bool {
  @is_leaving(entering, target)
    and next == Frame { ..self, a: entering.total.value(), a_cost: entering.cost.value() }
}

spec fn Frame.leads_to(self, next: Frame, entering: Plan, target: Target) -> Bool {
  @is_pivot(next, entering, target)
    or @rotated().is_pivot(next.rotated(), entering, target)
    or @rotated().rotated().is_pivot(next.rotated().rotated(), entering, target)
}

proof fn volume_of_rotations(frame: Frame) {
  claim frame.rotated().volume() == frame.volume()
    and frame.rotated().rotated().volume() == frame.volume()
}

proof fn shares_add_up(frame: Frame, total: Vector) {
  claim total.times(frame.volume())
    == frame.a.times(frame.share_of(total))
      .plus(frame.b.times(frame.rotated().share_of(total)))
      .plus(frame.c.times(frame.rotated().rotated().share_of(total)))

  solver.cramers_rule(frame.a, frame.b, frame.c, total)
}

spec fn weighted_value(
  first: Vector,
  second: Vector,
  third: Vector,
  a: Int,
  b: Int,
  c: Int,
) -> Vector {
  opaque
  first.times(a).plus(second.times(b)).plus(third.times(c))
}

spec fn Frame.price(self, a: Int, b: Int, c: Int) -> Vector {
  weighted_value(@b.cross(@c), @c.cross(@a), @a.cross(@b), a, b, c)
}

proof fn price_by_shares(frame: Frame, a: Int, b: Int, c: Int, total: Vector) {
  claim frame.price(a, b, c).dot(total)
    == a * frame.share_of(total)
      + b * frame.rotated().share_of(total)
      + c * frame.rotated().rotated().share_of(total)
}

proof fn weighted_normals_set(frame: Frame) {
  claim every total: Vector {
    frame.cost_of(total) == Vector {
      x: frame.price(frame.a_cost.x, frame.b_cost.x, frame.c_cost.x).dot(total),
      y: frame.price(frame.a_cost.y, frame.b_cost.y, frame.c_cost.y).dot(total),
      z: frame.price(frame.a_cost.z, frame.b_cost.z, frame.c_cost.z).dot(total),
    }
  } by {
    price_by_shares(frame, frame.a_cost.x, frame.b_cost.x, frame.c_cost.x, total)
    price_by_shares(frame, frame.a_cost.y, frame.b_cost.y, frame.c_cost.y, total)
    price_by_shares(frame, frame.a_cost.z, frame.b_cost.z, frame.c_cost.z, total)
  }
}

proof fn start_is_feasible(frame: Frame, target: Target) {
  require frame.a == target.needed.value(),
    frame.b == target.nudge.value(),
    frame.c == target.lesser_nudge.value()
  require not frame.a.is_zero(),
    not frame.b.is_zero(),
    frame.b.dot(frame.a) == 0,
    frame.c == frame.a.cross(frame.b)
  claim frame.is_feasible(target)

  volume_of_rotations(frame)
  prove frame.volume()
    == frame.a.dot(frame.a) * frame.b.dot(frame.b) - frame.b.dot(frame.a) * frame.b.dot(frame.a)
  prove frame.a.dot(frame.a) > 0 and frame.b.dot(frame.b) > 0
  prove frame.volume() > 0 and target.volume() == frame.volume()
  prove frame.rotated().share_of(frame.a) == 0
  prove frame.rotated().rotated().share_of(frame.a) == 0
    and frame.rotated().rotated().share_of(frame.b) == 0
}

spec fn is_a_cost(cost: Vector) -> Bool { cost.x >= 0 and cost.y >= 0 and cost.z >= 0 }

// No cost is negative, so a plan can only save something by using up another.
proof fn profit_drains_a_stock(frame: Frame, prices: Prices, entering: Plan) {
  require frame.sets(prices), frame.volume() > 0
  require is_a_cost(frame.a_cost),
    is_a_cost(frame.b_cost),
    is_a_cost(frame.c_cost),
    is_a_cost(entering.cost.value())
  require prices.profit_on(entering.total.value(), entering.cost.value()).is_after_zero()
  claim frame.is_drained_by(entering)

  if not frame.is_drained_by(entering) {
    prove is_a_cost(frame.cost_of(entering.total.value()).times(-1))
  }
}

proof fn a_stock_runs_out(frame: Frame, entering: Plan, target: Target) {
  require frame.is_drained_by(entering)
  claim frame.is_leaving(entering, target)
    or frame.rotated().is_leaving(entering, target)
    or frame.rotated().rotated().is_leaving(entering, target)

  one_is_first(
    frame.stock(entering, target),
    frame.rotated().stock(entering, target),
    frame.rotated().rotated().stock(entering, target),
  )
}

proof fn one_is_first(a: Level, b: Level, c: Level) {
  require a.drain > 0 or b.drain > 0 or c.drain > 0
  claim (a.runs_out_by(b) and a.runs_out_by(c))
    or (b.runs_out_by(a) and b.runs_out_by(c))
    or (c.runs_out_by(a) and c.runs_out_by(b))

  running_out_is_ordered(a, b, c)
  running_out_is_ordered(c, b, a)
}

proof fn running_out_is_ordered(a: Level, b: Level, c: Level) {
  claim (a.drain <= 0 and b.drain <= 0) or a.runs_out_by(b) or b.runs_out_by(a)
  claim if a.runs_out_by(b) and b.runs_out_by(c) { a.runs_out_by(c) }

  if a.runs_out_by(b) and b.runs_out_by(c) and c.drain > 0 {
    plan.no_more_is_ordered(a.amount, a.drain, b.amount, b.drain, c.amount, c.drain)
  }
}

// How a pivot changes each plan's share of any total.
proof fn shares_after_a_pivot(frame: Frame, next: Frame, total: Vector) {
  require next.b == frame.b, next.c == frame.c
  claim next.share_of(total) == frame.share_of(total)
  claim next.rotated().share_of(total) * frame.volume()
    == frame.rotated().share_of(total) * frame.share_of(next.a)
      - frame.share_of(total) * frame.rotated().share_of(next.a)
  claim next.rotated().rotated().share_of(total) * frame.volume()
    == frame.rotated().rotated().share_of(total) * frame.share_of(next.a)
      - frame.share_of(total) * frame.rotated().rotated().share_of(next.a)
}

// The three parts of the target don't lie in one plane, so no plan's share of them all is zero.
proof fn amount_is_not_zero(frame: Frame, target: Target) {
  require frame.volume() > 0, target.volume() > 0
  claim not frame.amount(target).is_zero()

  if frame.amount(target).is_zero() {
    solver.only_zero_is_square_to_all(
      target.needed.value(),
      target.nudge.value(),
      target.lesser_nudge.value(),
      frame.b.cross(frame.c),
    )
  }
}

proof fn some_is_left(first: Level, other: Level, left: Vector, volume: Int) {
  require first.runs_out_by(other),
    first.amount.is_after_zero(),
    other.amount.is_after_zero(),
    volume > 0
  require left.times(volume)
    == other.amount.times(first.drain).plus(first.amount.times(-other.drain))
  claim left.is_zero() or left.is_after_zero()
}

proof fn pivot_is_feasible(frame: Frame, next: Frame, entering: Plan, target: Target) {
  require frame.is_feasible(target), frame.is_pivot(next, entering, target)
  claim next.is_feasible(target)

  shares_after_a_pivot(frame, next, next.a)
  shares_after_a_pivot(frame, next, target.needed.value())
  shares_after_a_pivot(frame, next, target.nudge.value())
  shares_after_a_pivot(frame, next, target.lesser_nudge.value())
  volume_of_rotations(next)
  amount_is_not_zero(next.rotated(), target)
  first = frame.stock(entering, target)
  some_is_left(
    first,
    frame.rotated().stock(entering, target),
    next.rotated().amount(target),
    frame.volume(),
  )
  some_is_left(
    first,
    frame.rotated().rotated().stock(entering, target),
    next.rotated().rotated().amount(target),
    frame.volume(),
  )
}

proof fn still_feasible(frame: Frame, next: Frame, entering: Plan, target: Target) {
  require frame.is_feasible(target), frame.leads_to(next, entering, target)
  claim next.is_feasible(target)

  volume_of_rotations(frame)
  volume_of_rotations(next)

  // Whichever plan leaves, it's the first of some rotation.
  if frame.is_pivot(next, entering, target) {
    pivot_is_feasible(frame, next, entering, target)
  } else if frame.rotated().is_pivot(next.rotated(), entering, target) {
    pivot_is_feasible(frame.rotated(), next.rotated(), entering, target)
  } else {
    pivot_is_feasible(frame.rotated().rotated(), next.rotated().rotated(), entering, target)
  }
}

// A load's total can stand in for its pushes.
internal proof fn balance_by_total(supports: [Support], load: Resultant, trial: Trial) {
  spec bearers = supporting.bearers_of(supports)
  claim meaning.is_balance(bearers, load.load, trial)
    == (trial.unit > 0
      and meaning.are_within(bearers, trial.forces, trial.usage)
      and meaning.sum_of(trial.forces).times(load.total.value().unit)
        == load.total.value().scaled.times(-trial.unit))

  cancelled = Amount { scaled: meaning.sum_of(trial.forces).times(-1), unit: trial.unit }
  exact = meaning.total_of(load.load.pushes, load.load.torque)
  if cancelled.equals(exact) {
    wrench.equals_is_transitive(cancelled, exact, load.total.value())
  }
}

proof fn idle_is_least(supports: [Support], load: Resultant, idle: Sharing) {
  require load.total.value().scaled.is_zero(), idle.unit.value() > 0
  require idle.plan.is_sound(supports),
    idle.plan.total.value().is_zero(),
    idle.plan.cost.value().is_zero()
  claim meaning.is_least(supporting.bearers_of(supports), load.load, idle.value())

  prove every other: Trial {
    if meaning.is_balance(supporting.bearers_of(supports), load.load, other) {
      not meaning.is_cheaper(other, idle.value())
    }
  } by {
    prove meaning.total_effort(other.forces) >= 0
  }
}

internal spec fn zeros(count: Int) -> [Vector] {
  claim result.size == max(count, 0) and every force in result { force.is_zero() }

  range_list(0, count).map(_ => Vector { x: 0, y: 0, z: 0 })
}

// No force makes up any shortfall, not even a side of one pin's cone by itself.
proof fn side_saves_nothing(supports: [Support], prices: Prices, at: Int, side: Int) {
  require prices.leave_no_profit(supports), 0 <= at < supports.size, side == 1 or side == -1
  claim prices.shortfall.value().dot(supports[at].pin.limit_value(side)) <= 0

  limit = supports[at].pin.limit_value(side)
  usage = limit.effort() * supports[at].strength.bottom()
  trial = Trial { forces: zeros(supports.size).with_item_at(at, limit), usage, unit: 1 }
  supporting.side_is_borne(supports[at], side)
  plan.zeros_add_nothing(zeros(supports.size))
  prove usage >= 0
  prove every other, support in supports {
    meaning.can_bear(support.value(), trial.forces[other], usage)
  }

  prove meaning.sum_of(trial.forces) == limit
  prove not prices.profit_on(limit, plan.cost_of(trial)).is_after_zero()
}

// Otherwise the price of a shortfall, reversed, would be an escape that the load drives.
proof fn nothing_is_made_up(supports: [Support], load: Resultant, prices: Prices) {
  require prices.leave_no_profit(supports), drives_no_escape(supports, load)
  claim prices.shortfall.value().dot(load.total.value().scaled.times(-1)) <= 0

  motion = prices.shortfall.value().times(-1)
  prove every at, support in supports { support.pin.allows(motion) } by {
    side_saves_nothing(supports, prices, at, 1)
    side_saves_nothing(supports, prices, at, -1)
    contact.limits_decide_motion(support.pin, motion)
  }
}

// Every balance saves the same, and this one costs just that much.
proof fn no_profit_is_least(supports: [Support], load: Resultant, frame: Frame, best: Sharing) {
  spec needed = load.total.value().scaled.times(-1)

  require frame.sets(best.prices), frame.volume() > 0, best.prices.leave_no_profit(supports)
  require best.plan.is_sound(supports),
    best.unit.value() == frame.volume() * load.total.value().unit
  require best.plan.total.value() == needed.times(frame.volume()),
    best.plan.cost.value() == frame.cost_of(needed)

  claim if drives_no_escape(supports, load) {
    meaning.is_least(supporting.bearers_of(supports), load.load, best.value())
  }

  if drives_no_escape(supports, load) {
    nothing_is_made_up(supports, load, best.prices)
    cost = best.plan.cost
    prove best.prices.saving(needed) == cost.value() and cost.shortfall.value() == 0
    balance_by_total(supports, load, best.value())
    prove meaning.is_balance(supporting.bearers_of(supports), load.load, best.value())
    prove every other: Trial {
      if meaning.is_balance(supporting.bearers_of(supports), load.load, other) {
        not meaning.is_cheaper(other, best.value())
      }
    } by {
      balance_by_total(supports, load, other)
      costs_no_less(best.prices, needed, load.total.value().unit, other)
      prove meaning.total_effort(best.value().forces) * other.unit
        <= cost.effort.value() * other.unit
    }
  }
}

proof fn costs_no_less(prices: Prices, needed: Vector, unit: Int, trial: Trial) {
  require meaning.sum_of(trial.forces).times(unit) == needed.times(trial.unit), unit > 0
  require not prices.profit_on(meaning.sum_of(trial.forces), plan.cost_of(trial)).is_after_zero()
  claim not prices.saving(needed)
    .times(trial.unit)
    .is_after(plan.cost_of(trial).times(prices.unit.value() * unit))

  sum = meaning.sum_of(trial.forces)
  prove prices.saving(sum).times(unit) == prices.saving(needed).times(trial.unit)
  plan.order_is_kept(prices.saving(sum), plan.cost_of(trial).times(prices.unit.value()), unit)
}
