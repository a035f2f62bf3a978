// Why the search comes to an end.
//
// Three parts of a cost for three parts of the target make nine fractions. Each pivot lowers one of
// them and keeps those before it. Their denominators have a limit, so they can be rounded to whole
// numbers that keep their order, and those are the digits of a number that gets smaller each time.

part of sharing

spec fn Target.norm(self) -> Int {
  max(@needed.value().norm(), max(@nudge.value().norm(), @lesser_nudge.value().norm()))
}

spec fn Frame.is_within(self, limit: Int) -> Bool {
  @a.norm() <= limit
    and @b.norm() <= limit
    and @c.norm() <= limit
    and @a_cost.norm() <= limit
    and @b_cost.norm() <= limit
    and @c_cost.norm() <= limit
}

spec fn part_of(vector: Vector, part: Int) -> Int {
  if part == 0 { vector.x } else if part == 1 { vector.y } else { vector.z }
}

// One part of the cost of each part of the target, times the volume.
spec fn Frame.spending(self, target: Target, part: Int) -> Vector {
  opaque
  @amount(target)
    .times(part_of(@a_cost, part))
    .plus(@rotated().amount(target).times(part_of(@b_cost, part)))
    .plus(@rotated().rotated().amount(target).times(part_of(@c_cost, part)))
}

// Limits on the top and the bottom of some fractions.
spec data Grid { top: Int, bottom: Int }

spec fn grid_for(limit: Int) -> Grid {
  Grid { top: 3 * (limit * limit * limit * limit), bottom: limit * limit * limit }
}

spec fn Grid.has(self, tops: Vector, bottom: Int) -> Bool {
  0 < bottom <= @bottom and tops.x.abs() <= @top and tops.y.abs() <= @top and tops.z.abs() <= @top
}

spec fn Grid.base(self) -> Int { 2 * (@top * @bottom * @bottom) + 1 }

// Two fractions that differ do so by at least one over the square of the greatest bottom.
spec fn Grid.digit(self, top: Int, bottom: Int) -> Int {
  opaque
  if bottom <= 0 {
    0
  } else {
    (top * @bottom * @bottom).floor_div(bottom) + @top * @bottom * @bottom
  }
}

spec fn number_of(digits: Vector, base: Int) -> Int {
  opaque
  (digits.x * base + digits.y) * base + digits.z
}

spec fn Grid.digits(self, tops: Vector, bottom: Int) -> Vector {
  Vector { x: @digit(tops.x, bottom), y: @digit(tops.y, bottom), z: @digit(tops.z, bottom) }
}

spec fn Frame.rank(self, target: Target, grid: Grid, part: Int) -> Int {
  number_of(grid.digits(@spending(target, part), @volume()), grid.base())
}

spec fn Frame.ranks(self, target: Target, grid: Grid) -> Vector {
  Vector { x: @rank(target, grid, 0), y: @rank(target, grid, 1), z: @rank(target, grid, 2) }
}

spec fn Frame.potential(self, target: Target, limit: Int) -> Int {
  opaque

  claim result >= 0

  grid = grid_for(limit)
  max(number_of(@ranks(target, grid), grid.base() * grid.base() * grid.base()), 0)
}

spec fn are_digits(digits: Vector, base: Int) -> Bool {
  0 <= digits.x < base and 0 <= digits.y < base and 0 <= digits.z < base
}

proof fn numbers_keep_order(a: Vector, b: Vector, base: Int) {
  require are_digits(a, base), are_digits(b, base)
  claim 0 <= number_of(a, base) < base * base * base
    and 0 <= number_of(b, base) < base * base * base
  claim if a.is_after(b) { number_of(a, base) > number_of(b, base) }
}

proof fn digit_keeps_order(grid: Grid, a: Int, a_bottom: Int, b: Int, b_bottom: Int) {
  require 0 < a_bottom <= grid.bottom, 0 < b_bottom <= grid.bottom
  claim if a * b_bottom >= b * a_bottom { grid.digit(a, a_bottom) >= grid.digit(b, b_bottom) }
  claim if a * b_bottom > b * a_bottom { grid.digit(a, a_bottom) > grid.digit(b, b_bottom) }

  if a * b_bottom > b * a_bottom {
    floors_keep_gap(
      a * grid.bottom * grid.bottom,
      a_bottom,
      b * grid.bottom * grid.bottom,
      b_bottom,
      1,
    )
  } else if a * b_bottom == b * a_bottom {
    floors_keep_gap(
      a * grid.bottom * grid.bottom,
      a_bottom,
      b * grid.bottom * grid.bottom,
      b_bottom,
      0,
    )
  }
}

proof fn floors_keep_gap(a: Int, a_bottom: Int, b: Int, b_bottom: Int, gap: Int) {
  require a_bottom > 0, b_bottom > 0, a * b_bottom >= b * a_bottom + gap * a_bottom * b_bottom
  claim a.floor_div(a_bottom) >= b.floor_div(b_bottom) + gap

  floor = b.floor_div(b_bottom)
  prove floor * b_bottom * a_bottom <= b * a_bottom
}

proof fn digits_keep_order(grid: Grid, a: Vector, a_bottom: Int, b: Vector, b_bottom: Int) {
  require grid.has(a, a_bottom), grid.has(b, b_bottom)

  spec a_digits = grid.digits(a, a_bottom)
  spec b_digits = grid.digits(b, b_bottom)
  claim are_digits(a_digits, grid.base()) and are_digits(b_digits, grid.base())
  claim if a.times(b_bottom) == b.times(a_bottom) { a_digits == b_digits }
  claim if a.times(b_bottom).is_after(b.times(a_bottom)) { a_digits.is_after(b_digits) }

  digits_compare(grid, a.x, a_bottom, b.x, b_bottom)
  digits_compare(grid, a.y, a_bottom, b.y, b_bottom)
  digits_compare(grid, a.z, a_bottom, b.z, b_bottom)
}

proof fn digits_compare(grid: Grid, a: Int, a_bottom: Int, b: Int, b_bottom: Int) {
  require 0 < a_bottom <= grid.bottom,
    0 < b_bottom <= grid.bottom,
    a.abs() <= grid.top,
    b.abs() <= grid.top
  claim 0 <= grid.digit(a, a_bottom) < grid.base() and 0 <= grid.digit(b, b_bottom) < grid.base()
  claim (grid.digit(a, a_bottom) - grid.digit(b, b_bottom)).sign()
    == (a * b_bottom - b * a_bottom).sign()

  digit_keeps_order(grid, a, a_bottom, b, b_bottom)
  digit_keeps_order(grid, b, b_bottom, a, a_bottom)
}

proof fn dot_is_within(a: Vector, a_limit: Int, b: Vector, b_limit: Int) {
  require a.norm() <= a_limit, b.x.abs() <= b_limit, b.y.abs() <= b_limit, b.z.abs() <= b_limit
  claim a.dot(b).abs() <= a_limit * b_limit

  plan.product_is_within(a.x, a.x.abs(), b.x, b_limit)
  plan.product_is_within(a.y, a.y.abs(), b.y, b_limit)
  plan.product_is_within(a.z, a.z.abs(), b.z, b_limit)
}

proof fn share_is_within(frame: Frame, total: Vector, limit: Int) {
  require frame.is_within(limit), total.norm() <= limit
  claim frame.share_of(total).abs() <= limit * limit * limit

  (b, c) = (frame.b, frame.c)
  dot_is_within(b, limit, Vector { x: 0, y: c.z, z: -c.y }, limit)
  dot_is_within(b, limit, Vector { x: -c.z, y: 0, z: c.x }, limit)
  dot_is_within(b, limit, Vector { x: c.y, y: -c.x, z: 0 }, limit)
  dot_is_within(total, limit, b.cross(c), limit * limit)
}

proof fn term_is_within(frame: Frame, target: Target, part: Int, limit: Int) {
  require frame.is_within(limit), target.norm() <= limit

  spec term = frame.amount(target).times(part_of(frame.a_cost, part))
  claim max(term.x.abs(), max(term.y.abs(), term.z.abs())) <= limit * limit * limit * limit

  (amount, cost) = (frame.amount(target), part_of(frame.a_cost, part))
  share_is_within(frame, target.needed.value(), limit)
  plan.product_is_within(amount.x, limit * limit * limit, cost, limit)
  plan.product_is_within(amount.y, limit * limit * limit, cost, limit)
  plan.product_is_within(amount.z, limit * limit * limit, cost, limit)
}

proof fn spending_is_on_grid(frame: Frame, target: Target, part: Int, limit: Int) {
  require frame.is_within(limit), target.norm() <= limit, frame.volume() > 0
  claim grid_for(limit).has(frame.spending(target, part), frame.volume())

  share_is_within(frame, frame.a, limit)
  term_is_within(frame, target, part, limit)
  term_is_within(frame.rotated(), target, part, limit)
  term_is_within(frame.rotated().rotated(), target, part, limit)
}

// What the plan that enters would save beyond its cost, times the volume.
spec fn Frame.profit_of(self, next: Frame) -> Vector {
  @cost_of(next.a).plus(next.a_cost.times(-@volume()))
}

spec fn Frame.has_first_replaced(self, next: Frame) -> Bool {
  next.b == @b and next.c == @c and next.b_cost == @b_cost and next.c_cost == @c_cost
}

proof fn cost_after_a_pivot(frame: Frame, next: Frame, total: Vector) {
  require frame.has_first_replaced(next)
  claim frame.cost_of(total).times(next.volume()) == next.cost_of(total)
    .times(frame.volume())
    .plus(frame.profit_of(next).times(frame.share_of(total)))

  shares_after_a_pivot(frame, next, next.a)
  shares_after_a_pivot(frame, next, total)
}

proof fn spending_by_costs(frame: Frame, target: Target, part: Int) {
  claim frame.spending(target, part) == Vector {
    x: part_of(frame.cost_of(target.needed.value()), part),
    y: part_of(frame.cost_of(target.nudge.value()), part),
    z: part_of(frame.cost_of(target.lesser_nudge.value()), part),
  }
}

proof fn spending_after_a_pivot(frame: Frame, next: Frame, target: Target, part: Int) {
  require frame.has_first_replaced(next)
  claim frame.spending(target, part).times(next.volume())
    == next.spending(target, part)
      .times(frame.volume())
      .plus(frame.amount(target).times(part_of(frame.profit_of(next), part)))

  spending_by_costs(frame, target, part)
  spending_by_costs(next, target, part)
  cost_after_a_pivot(frame, next, target.needed.value())
  cost_after_a_pivot(frame, next, target.nudge.value())
  cost_after_a_pivot(frame, next, target.lesser_nudge.value())
}

spec fn Frame.steps_to(self, next: Frame, target: Target, limit: Int) -> Bool {
  @has_first_replaced(next)
    and @volume() > 0
    and next.volume() > 0
    and @amount(target).is_after_zero()
    and @is_within(limit)
    and next.is_within(limit)
    and target.norm() <= limit
}

proof fn rank_follows_profit(frame: Frame, next: Frame, target: Target, limit: Int, part: Int) {
  require frame.steps_to(next, target, limit)

  spec base = grid_for(limit).base()
  spec profit = part_of(frame.profit_of(next), part)
  spec before = frame.rank(target, grid_for(limit), part)
  spec after = next.rank(target, grid_for(limit), part)
  claim 0 <= before < base * base * base and 0 <= after < base * base * base
  claim (profit != 0 or after == before) and (profit <= 0 or after < before)

  (grid, spent, next_spent) =
    (grid_for(limit), frame.spending(target, part), next.spending(target, part))
  spending_is_on_grid(frame, target, part, limit)
  spending_after_a_pivot(frame, next, target, part)
  if profit > 0 { plan.sign_is_kept(frame.amount(target), profit) }
  digits_keep_order(grid, spent, frame.volume(), next_spent, next.volume())
  numbers_keep_order(
    grid.digits(spent, frame.volume()),
    grid.digits(next_spent, next.volume()),
    base,
  )
}

proof fn step_lowers_potential(frame: Frame, next: Frame, target: Target, limit: Int) {
  require frame.steps_to(next, target, limit), frame.profit_of(next).is_after_zero()
  claim next.potential(target, limit) < frame.potential(target, limit)

  grid = grid_for(limit)
  rank_follows_profit(frame, next, target, limit, 0)
  rank_follows_profit(frame, next, target, limit, 1)
  rank_follows_profit(frame, next, target, limit, 2)
  numbers_keep_order(
    frame.ranks(target, grid),
    next.ranks(target, grid),
    grid.base() * grid.base() * grid.base(),
  )
}

proof fn rotation_keeps_potential(frame: Frame, target: Target, limit: Int) {
  claim frame.rotated().potential(target, limit) == frame.potential(target, limit)

  volume_of_rotations(frame)
  prove every part in 0..3 {
    frame.rotated().spending(target, part) == frame.spending(target, part)
  }
}

proof fn potential_falls(
  frame: Frame,
  next: Frame,
  entering: Plan,
  prices: Prices,
  target: Target,
  limit: Int,
) {
  require frame.is_feasible(target),
    next.is_feasible(target),
    frame.leads_to(next, entering, target)
  require frame.is_within(limit), next.is_within(limit), target.norm() <= limit
  require frame.sets(prices),
    prices.profit_on(entering.total.value(), entering.cost.value()).is_after_zero()
  claim next.potential(target, limit) < frame.potential(target, limit)

  total = entering.total.value()
  prove prices.profit_on(total, entering.cost.value())
    == frame.cost_of(total).plus(entering.cost.value().times(-frame.volume()))
  volume_of_rotations(frame)
  volume_of_rotations(next)
  rotation_keeps_potential(frame, target, limit)
  if frame.is_pivot(next, entering, target) {
    step_lowers_potential(frame, next, target, limit)
  } else if frame.rotated().is_pivot(next.rotated(), entering, target) {
    step_lowers_potential(frame.rotated(), next.rotated(), target, limit)
  } else {
    step_lowers_potential(frame.rotated().rotated(), next.rotated().rotated(), target, limit)
  }
}
