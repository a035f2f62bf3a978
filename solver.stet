// Solves a list of limits. A limit is a vector, and allows a motion if their dot product isn't
// negative. Either some motion other than zero is allowed by every limit, or the limits point all
// around, and then they cancel out with positive weights.

import big { Integer }
import random
import ./triple { Triple, Vector }

// `free` has a motion that every limit allows, and `balanced` has a weight for each limit.
internal type Solution = free(Triple) | balanced(List<Integer>)

// The positions of three limits that don't lie in one plane, in right-handed order.
data Basis { a: Size, b: Size, c: Size }

type Start = found(Basis) | flat(Triple)

internal fn solve(limits: [Triple]) -> Solution {
  match first_basis(limits) {
    :flat(normal) => :free(normal)
    :found(basis) => pivot(limits, basis)
  }
}

// Finds a basis, or if the limits all lie in one plane, a vector at right angles to it.
fn first_basis(limits: [Triple]) -> Start {
  a = limits.find_where(limit => not limit.is_zero()) else return :flat(Triple(1, 0, 0))
  b = limits.find_where(limit => not limits[a].cross(limit).is_zero())
    else return :flat(perpendicular(limits[a]))

  normal = limits[a].cross(limits[b])
  c = limits.find_where(limit => not limit.dot(normal).is_zero()) else return :flat(normal)
  :found(if limits[c].dot(normal).sign() > 0 { Basis { a, b, c } } else { Basis { a: b, b: a, c } })
}

// Returns a vector other than zero that's at right angles to this one. It has no z, so as a motion
// it's a plain slide.
fn perpendicular(vector: Triple) -> Triple {
  sideways = vector.cross(Triple(0, 0, 1))
  if sideways.is_zero() { Triple(1, 0, 0) } else { sideways }
}

// Gives every limit the same weight, and looks for three that can cancel the total by taking more.
// This is the simplex method. Both of its choices take the limit that's earliest in one fixed order
// (Bland's rule), which is what keeps it from going round in circles.
fn pivot(limits: [Triple], start: Basis) -> Solution {
  total = total_of(limits)
  order = search_order(limits.size)
  var basis = start
  loop {
    // A limit has to leave the basis if it would need less weight, and not more.
    leaving = basis.rotations().filter(rotation => rotation.share(limits, total).sign() > 0)
    next = leaving.min_by(rotation => order.find(rotation.a) else panic("order has every limit"))
      else return :balanced(weights_for(limits, basis, total))
    motion = next.normal(limits)
    entering = order.first_where(at => limits[at].dot(motion).sign() < 0) else return :free(motion)
    basis = Basis { a: entering, b: next.c, c: next.b }
  }
}

// Contacts tend to be listed in order around a shape, and a search in that order creeps along in
// quadratic time. The seed is fixed, so the same limits always get the same answer.
fn search_order(count: Size) -> List<Size> {
  var order = List<Size>.filled_by(count, at => at), rng = random.new(0)
  rng.shuffle(edit order)
  order
}

fn total_of(limits: [Triple]) -> Triple {
  var total = Triple(0, 0, 0)
  for limit in limits { total = total.plus(limit) }
  total
}

// Returns weights that cancel out, given a basis in which none of the total's shares is positive.
fn weights_for(limits: [Triple], basis: Basis, total: Triple) -> List<Integer> {
  var weights = List.filled(limits.size, basis.share(limits, limits[basis.a]))
  for rotation in basis.rotations() {
    weights[rotation.a] = weights[rotation.a].sub(rotation.share(limits, total))
  }

  weights
}

// The same basis three times, with each of its limits first.
fn Basis.rotations(self) -> [Basis; 3] {
  [self, Basis { a: @b, b: @c, c: @a }, Basis { a: @c, b: @a, c: @b }]
}

// A vector at right angles to the second and third limits, on the side of the first.
fn Basis.normal(self, limits: [Triple]) -> Triple { limits[@b].cross(limits[@c]) }

// How much of the first limit a vector has in it, times the volume of the basis (Cramer's rule).
fn Basis.share(self, limits: [Triple], vector: Triple) -> Integer { vector.dot(@normal(limits)) }
