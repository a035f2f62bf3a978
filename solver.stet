// Solves a list of limits. A limit is a vector, and allows a motion if their dot product isn't
// negative. Either some motion other than zero is allowed by every limit, or the limits point all
// around, and then they cancel out with positive weights.

part proofs/bland, proofs/solver

import big { Integer }
import random
import ./triple { Triple, Vector }

// `free` has a motion that every limit allows, and `balanced` has a weight for each limit.
internal type Solution = free(Triple) | balanced(List<Integer>)

// The positions of three limits that don't lie in one plane, in right-handed order.
data Basis { a: Size, b: Size, c: Size }

type Start = found(Basis) | flat(Triple)

// A motion that every limit allows and that favors a total, or a basis that shows there's none.
type Finish = favors(Triple) | cancels(Basis)

internal fn solve(limits: [Triple]) -> Solution {
  claim terminates
  claim never panics except ["deep recursion"]
  claim is_solution(limits, result)

  start = match first_basis(limits) {
    :flat(normal) => return :free(normal)
    :found(basis) => basis
  }

  // Every limit gets the same weight, and then three of them take more, to cancel the total.
  total = total_of(limits)
  match pivot(limits, start, total) {
    :favors(motion) => :free(motion)
    :cancels(basis) => {
      weights = weights_for(limits, basis, total)
      proof balance_stops_every_motion(limits, weights, basis)
      :balanced(weights)
    }
  }
}

// Looks for a motion that every limit allows, and whose dot product with the goal is positive.
internal fn solve_toward(limits: [Triple], goal: Triple) -> Triple? {
  claim if result is some(motion) {
    is_free(limits, motion.value()) and goal.value().dot(motion.value()) > 0
  } else {
    none_favors(limits, goal.value())
  }

  if first_basis(limits) is :found(start) { return pivot_toward(limits, start, goal) }

  // Limits that lie in one plane have no basis, but the three walls of an octant make one.
  var walled = List.filled(3, goal) + limits
  for octant in 0..8 {
    invariant none_favors_before(limits, goal.value(), octant)

    walled[0] = Triple(if octant % 2 == 0 { 1 } else { -1 }, 0, 0)
    walled[1] = Triple(0, if octant % 4 < 2 { 1 } else { -1 }, 0)
    walled[2] = Triple(0, 0, if octant < 4 { 1 } else { -1 })
    proof walls_keep_the_octant(limits, walled, octant)
    :found(start) = first_basis(walled) else panic("an octant's walls aren't in one plane")
    if pivot_toward(walled, start, goal) is some(motion) { return motion }
  }

  none
}

fn pivot_toward(limits: [Triple], start: Basis, goal: Triple) -> Triple? {
  proved require start.is_valid(limits)
  claim if result is some(motion) {
    is_free(limits, motion.value()) and goal.value().dot(motion.value()) > 0
  } else {
    none_favors(limits, goal.value())
  }

  match pivot(limits, start, goal) {
    :favors(motion) => motion
    :cancels(basis) => {
      proof cancelled_goal_is_out_of_reach(limits, basis, goal)
      none
    }
  }
}

// Finds a basis, or if the limits all lie in one plane, a vector at right angles to it.
fn first_basis(limits: [Triple]) -> Start {
  claim if result is :found(basis) { basis.is_valid(limits) }
  claim if result is :flat(normal) { is_square_to_all(limits, normal.value()) }

  a = limits.find_where(limit => not limit.is_zero()) else return :flat(Triple(1, 0, 0))
  b = limits.find_where(limit => not limits[a].cross(limit).is_zero()) else {
    normal = perpendicular(limits[a])
    prove every limit in limits { limit.value().dot(normal.value()) == 0 } by {
      parallels_share_normals(limits[a].value(), limit.value(), normal.value())
    }

    return :flat(normal)
  }

  normal = limits[a].cross(limits[b])
  c = limits.find_where(limit => limit.side(normal) != 0) else return :flat(normal)
  proof volume_is_symmetric(limits[a].value(), limits[b].value(), limits[c].value())
  :found(if limits[c].side(normal) > 0 { Basis { a, b, c } } else { Basis { a: b, b: a, c } })
}

// Returns a vector other than zero that's at right angles to this one. It has no z, so as a motion
// it's a plain slide.
internal fn perpendicular(vector: Triple) -> Triple {
  claim not result.value().is_zero() and result.value().dot(vector.value()) == 0

  sideways = vector.cross(Triple(0, 0, 1))
  if sideways.is_zero() { Triple(1, 0, 0) } else { sideways }
}

// Looks for three limits that can cancel the total, with weights that aren't negative. This is the
// simplex method. Both of its choices take the limit that's earliest in one fixed order (Bland's
// rule), which is what keeps it from going round in circles.
fn pivot(limits: [Triple], start: Basis, total: Triple) -> Finish {
  proved require start.is_valid(limits)
  claim if result is :favors(motion) {
    is_free(limits, motion.value()) and total.value().dot(motion.value()) > 0
  }

  claim if result is :cancels(basis) { basis.is_valid(limits) and basis.can_cancel(limits, total) }

  order = search_order(limits.size)
  spec search = Search { limits, total: total.value(), order }
  var basis = start
  loop {
    decreases search.pivots_left(basis, 0)

    // Both answers rest on this alone, so the order of the pivots can't make one wrong.
    invariant basis.is_valid(limits)

    leaving = basis.rotated_to_leave(limits, total, order) else return :cancels(basis)
    motion = leaving.normal(limits)
    entering = first_to_refuse(limits, motion, order) else return :favors(motion)
    next = leaving.with_first_replaced(limits, entering)
    prove search.is_entering(leaving, entering)
    proof fewer_pivots_left(search, basis, leaving, next, 0)
    basis = next
  }
}

// A limit has to leave the basis if cancelling the total would take less of it, and not more.
// Returns the basis with the earliest such limit first.
fn Basis.rotated_to_leave(self, limits: [Triple], total: Triple, order: [Size]) -> Basis? {
  proved require @is_valid(limits) and is_search_order(order, limits.size)
  claim if result is some(rotation) {
    rotation.is_valid(limits)
      and (rotation == self or rotation == @rotated() or rotation == @rotated().rotated())
      and Search { limits, total: total.value(), order }.is_leaving(rotation)
  } else {
    @can_cancel(limits, total)
  }

  proof volume_is_symmetric(limits[@a].value(), limits[@b].value(), limits[@c].value())
  var leavers = List<Basis>()
  for rotation in @rotations() {
    if total.side(rotation.normal(limits)) > 0 { leavers.push(rotation) }
  }

  leavers.min_by(rotation => order.find(rotation.a) else panic("the order has every limit"))
}

fn first_to_refuse(limits: [Triple], motion: Triple, order: [Size]) -> Size? {
  proved require is_search_order(order, limits.size)
  claim if result is some(at) {
    at < limits.size and limits[at].value().dot(motion.value()) < 0 and every other: Size {
      other >= limits.size
        or limits[other].value().dot(motion.value()) >= 0
        or rank(order, at) <= rank(order, other)
    }
  } else {
    every limit in limits { limit.value().dot(motion.value()) >= 0 }
  }

  order.first_where(at => limits[at].side(motion) < 0)
}

// The new limit is on the far side of the other two, so they swap to keep the basis right-handed.
fn Basis.with_first_replaced(self, limits: [Triple], entering: Size) -> Basis {
  proved require @is_within(limits) and entering < limits.size
  proved require limits[entering].value().dot(@normal_value(limits)) < 0
  claim result.is_valid(limits) and result == Basis { a: entering, b: @c, c: @b }

  Basis { a: entering, b: @c, c: @b }
}

// Contacts tend to be listed in order around a shape, and a search in that order creeps along in
// quadratic time. The seed is fixed, so the same limits always get the same answer.
fn search_order(count: Size) -> List<Size> {
  claim is_search_order(result, count)

  var order = List<Size>.filled_by(count, at => at), rng = random.new(0)
  rng.shuffle(edit order)
  order
}

fn total_of(limits: [Triple]) -> Triple {
  claim result.value() == sum_of(limits, limits.size)

  var total = Triple(0, 0, 0)
  for limit in limits { total = total.plus(limit) }

  total
}

// Returns weights that cancel out, given a basis in which none of the total's shares is positive.
fn weights_for(limits: [Triple], basis: Basis, total: Triple) -> List<Integer> {
  proved require basis.is_valid(limits) and total.value() == sum_of(limits, limits.size)
  proved require basis.can_cancel(limits, total)
  claim is_balance(limits, result)

  volume = basis.share(limits, limits[basis.a])
  var weights = List.filled(limits.size, volume)
  proof even_weights(limits, weights, volume.value(), limits.size)
  [first, second, third] = basis.rotations()
  cancel_share(limits, first, total, edit weights)
  cancel_share(limits, second, total, edit weights)
  cancel_share(limits, third, total, edit weights)
  proof cramers_rule(
    limits[basis.a].value(),
    limits[basis.b].value(),
    limits[basis.c].value(),
    total.value(),
  )
  weights
}

// Adds enough to the weight of the basis's first limit to cancel its share of the total.
fn cancel_share(limits: [Triple], basis: Basis, total: Triple, edit weights: [Integer]) {
  proved require basis.is_within(limits) and weights.size == limits.size

  spec extra = -total.value().dot(basis.normal_value(limits))
  claim if extra >= 0 {
    every at in 0..weights.size { weights[at].value() >= (old weights)[at].value() }
  }

  claim weighted_sum(limits, weights, limits.size)
    == weighted_sum(limits, old weights, limits.size).plus(limits[basis.a].value().times(extra))

  weights[basis.a] = weights[basis.a].sub(basis.share(limits, total))
  proof one_weight_changed(limits, old weights, weights, basis.a, limits.size)
}

// The same basis three times, with each of its limits first.
fn Basis.rotations(self) -> [Basis; 3] {
  [self, Basis { a: @b, b: @c, c: @a }, Basis { a: @c, b: @a, c: @b }]
}

// A vector at right angles to the second and third limits, on the side of the first.
fn Basis.normal(self, limits: [Triple]) -> Triple {
  proved require @is_within(limits)
  claim result.value() == @normal_value(limits)

  limits[@b].cross(limits[@c])
}

// How much of the first limit a vector has in it, times the volume of the basis (Cramer's rule).
fn Basis.share(self, limits: [Triple], vector: Triple) -> Integer {
  proved require @is_within(limits)

  vector.dot(@normal(limits))
}

internal spec fn is_solution(limits: [Triple], solution: Solution) -> Bool {
  match solution {
    :free(motion) => is_free(limits, motion.value())
    :balanced(weights) => is_balance(limits, weights)
      and every motion: Vector { not is_free(limits, motion) }
  }
}

// Whether this is a real motion, and every limit allows it.
internal spec fn is_free(limits: [Triple], motion: Vector) -> Bool {
  not motion.is_zero() and every limit in limits { limit.value().dot(motion) >= 0 }
}

internal spec fn is_square_to_all(limits: [Triple], motion: Vector) -> Bool {
  not motion.is_zero() and every limit in limits { limit.value().dot(motion) == 0 }
}

internal spec fn none_favors(limits: [Triple], goal: Vector) -> Bool {
  every motion: Vector { not is_free(limits, motion) or goal.dot(motion) <= 0 }
}

internal spec fn is_balance(limits: [Triple], weights: [Integer]) -> Bool {
  weights.size == limits.size
    and (every weight in weights { weight.value() > 0 })
    and weighted_sum(limits, weights, limits.size).is_zero()
}

// The sum of the first `count` limits, each times its weight.
internal spec fn weighted_sum(limits: [Triple], weights: [Integer], count: Int) -> Vector {
  if not 0 < count <= min(limits.size, weights.size) { return Vector { x: 0, y: 0, z: 0 } }
  last = limits[count - 1].value().times(weights[count - 1].value())
  weighted_sum(limits, weights, count - 1).plus(last)
}
