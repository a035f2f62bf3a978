// The algebra behind the solver's claims.

part of solver

spec fn Basis.is_within(self, limits: [Triple]) -> Bool {
  @a < limits.size and @b < limits.size and @c < limits.size
}

spec fn Basis.is_valid(self, limits: [Triple]) -> Bool {
  @is_within(limits) and limits[@a].value().dot(@normal_value(limits)) > 0
}

spec fn Basis.normal_value(self, limits: [Triple]) -> Vector {
  limits[@b].value().cross(limits[@c].value())
}

// Whether none of the total's shares is positive.
spec fn Basis.can_cancel(self, limits: [Triple], total: Triple) -> Bool {
  every rotation in @rotations() { total.value().dot(rotation.normal_value(limits)) <= 0 }
}

spec fn is_search_order(order: [Size], count: Int) -> Bool {
  (every at in order { at < count }) and every at in 0..count { order.has(at) }
}

// The sum of the first `count` limits.
spec fn sum_of(limits: [Triple], count: Int) -> Vector {
  if not 0 < count <= limits.size { return Vector { x: 0, y: 0, z: 0 } }
  sum_of(limits, count - 1).plus(limits[count - 1].value())
}

// Rotating three vectors keeps their volume, and swapping two negates it.
internal proof fn volume_is_symmetric(a: Vector, b: Vector, c: Vector) {
  spec volume = a.dot(b.cross(c))
  claim b.dot(c.cross(a)) == volume and c.dot(a.cross(b)) == volume
  claim a.dot(c.cross(b)) == -volume and b.dot(a.cross(c)) == -volume
}

proof fn parallels_share_normals(a: Vector, b: Vector, normal: Vector) {
  require not a.is_zero(), a.cross(b).is_zero(), normal.dot(a) == 0
  claim b.dot(normal) == 0
}

internal proof fn cramers_rule(a: Vector, b: Vector, c: Vector, vector: Vector) {
  claim vector.times(a.dot(b.cross(c)))
    == a.times(vector.dot(b.cross(c)))
      .plus(b.times(vector.dot(c.cross(a))))
      .plus(c.times(vector.dot(a.cross(b))))
}

proof fn even_weights(limits: [Triple], weights: [Integer], each_weight: Int, count: Int) {
  require weights.size == limits.size, 0 <= count <= limits.size
  require every weight in weights { weight.value() == each_weight }
  claim weighted_sum(limits, weights, count) == sum_of(limits, count).times(each_weight)

  if count > 0 { even_weights(limits, weights, each_weight, count - 1) }
}

proof fn one_weight_changed(
  limits: [Triple],
  before: [Integer],
  after: [Integer],
  at: Int,
  count: Int,
) {
  require before.size == limits.size, after.size == limits.size
  require 0 <= at < limits.size, 0 <= count <= limits.size
  require every other in 0..limits.size {
    other == at or after[other].value() == before[other].value()
  }

  spec change = if at < count { after[at].value() - before[at].value() } else { 0 }
  claim weighted_sum(limits, after, count)
    == weighted_sum(limits, before, count).plus(limits[at].value().times(change))

  if count > 0 { one_weight_changed(limits, before, after, at, count - 1) }
}

// The weighted limits cancel, so a motion that they all allow is at right angles to each of them.
// Only zero is at right angles to a whole basis.
proof fn balance_stops_every_motion(limits: [Triple], weights: [Integer], basis: Basis) {
  require is_balance(limits, weights), basis.is_valid(limits)
  claim every motion: Vector { not is_free(limits, motion) } by {
    if is_free(limits, motion) {
      no_term_is_negative(limits, weights, motion, limits.size)
      only_zero_is_square_to_all(
        limits[basis.a].value(),
        limits[basis.b].value(),
        limits[basis.c].value(),
        motion,
      )
    }
  }
}

proof fn no_term_is_negative(limits: [Triple], weights: [Integer], motion: Vector, count: Int) {
  require weights.size == limits.size, 0 <= count <= limits.size
  require is_free(limits, motion), every weight in weights { weight.value() > 0 }

  spec total = weighted_sum(limits, weights, count).dot(motion)
  claim total >= 0
  claim if total == 0 {
    every at in 0..count { limits[at].value().dot(motion) == 0 }
  }

  if count > 0 {
    no_term_is_negative(limits, weights, motion, count - 1)
    weight = weights[count - 1].value()
    work = limits[count - 1].value().dot(motion)
    prove total == weighted_sum(limits, weights, count - 1).dot(motion) + weight * work
  }
}

internal proof fn only_zero_is_square_to_all(a: Vector, b: Vector, c: Vector, motion: Vector) {
  require a.dot(b.cross(c)) > 0, a.dot(motion) == 0, b.dot(motion) == 0, c.dot(motion) == 0
  claim motion.is_zero()

  prove motion.times(a.dot(b.cross(c)))
    == b.cross(c)
      .times(a.dot(motion))
      .plus(c.cross(a).times(b.dot(motion)))
      .plus(a.cross(b).times(c.dot(motion)))
}

// The goal is a mix of the basis with no positive share, so no allowed motion favors it.
proof fn cancelled_goal_is_out_of_reach(limits: [Triple], basis: Basis, goal: Triple) {
  require basis.is_valid(limits), basis.can_cancel(limits, goal)
  claim none_favors(limits, goal.value())

  (a, b, c) = (limits[basis.a].value(), limits[basis.b].value(), limits[basis.c].value())
  prove every motion: Vector { not is_free(limits, motion) or goal.value().dot(motion) <= 0 } by {
    if is_free(limits, motion) { no_share_no_work(a, b, c, goal.value(), motion) }
  }
}

proof fn no_share_no_work(a: Vector, b: Vector, c: Vector, goal: Vector, motion: Vector) {
  require a.dot(b.cross(c)) > 0, a.dot(motion) >= 0, b.dot(motion) >= 0, c.dot(motion) >= 0
  require goal.dot(b.cross(c)) <= 0, goal.dot(c.cross(a)) <= 0, goal.dot(a.cross(b)) <= 0
  claim goal.dot(motion) <= 0

  work_by_cramers_rule(a, b, c, goal, motion)
}

spec fn octant_of(motion: Vector) -> Int {
  claim 0 <= result < 8

  (if motion.x < 0 { 1 } else { 0 })
    + (if motion.y < 0 { 2 } else { 0 })
    + (if motion.z < 0 { 4 } else { 0 })
}

spec fn none_favors_before(limits: [Triple], goal: Vector, octant: Int) -> Bool {
  every motion: Vector {
    octant_of(motion) >= octant or not is_free(limits, motion) or goal.dot(motion) <= 0
  }
}

proof fn walls_keep_the_octant(limits: [Triple], walled: [Triple], octant: Int) {
  require 0 <= octant < 8, walled.size == limits.size + 3, walled[3..] == limits
  require walled[0].value() == Vector { x: if octant % 2 == 0 { 1 } else { -1 }, y: 0, z: 0 }
  require walled[1].value() == Vector { x: 0, y: if octant % 4 < 2 { 1 } else { -1 }, z: 0 }
  require walled[2].value() == Vector { x: 0, y: 0, z: if octant < 4 { 1 } else { -1 } }
  claim every motion: Vector { not is_square_to_all(walled, motion) }
  claim every motion: Vector {
    if is_free(walled, motion) { is_free(limits, motion) }
  }

  claim every motion: Vector {
    if is_free(limits, motion) and octant_of(motion) == octant { is_free(walled, motion) }
  }
}
