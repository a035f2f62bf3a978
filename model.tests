// Slow, plain geometry in Ints, for tests to compare the package with. It calls none of its code.

import random { Rng }

pub type Pair = (Int, Int)

pub fn minus(a: Pair, b: Pair) -> Pair { (a.0 - b.0, a.1 - b.1) }

pub fn cross(a: Pair, b: Pair) -> Int { a.0 * b.1 - a.1 * b.0 }

pub fn dot(a: Pair, b: Pair) -> Int { a.0 * b.0 + a.1 * b.1 }

pub fn edge_ends(corners: [Pair], edge: Int) -> (Pair, Pair) {
  (corners[edge], corners[(edge + 1) % corners.size])
}

// Whether the point is on the segment, counting its ends.
pub fn is_on(point: Pair, from: Pair, to: Pair) -> Bool {
  cross(minus(to, from), minus(point, from)) == 0
    and min(from.0, to.0) <= point.0 <= max(from.0, to.0)
    and min(from.1, to.1) <= point.1 <= max(from.1, to.1)
}

// Twice the area, by the shoelace formula. It's negative if the corners go clockwise.
pub fn double_area(corners: [Pair]) -> Int {
  var total = 0
  for edge in 0..corners.size {
    (from, to) = edge_ends(corners, edge)
    total += cross(from, to)
  }

  total
}

// A polygon is simple if each corner is on just its own two edges, and no edges cross.
pub fn is_simple(corners: [Pair]) -> Bool {
  for edge in 0..corners.size {
    (a, b) = edge_ends(corners, edge)
    if corners.count(corner => is_on(corner, a, b)) != 2 or a == b { return false }
    for other in 0..edge {
      (c, d) = edge_ends(corners, other)

      // The lines meet at s / size of the way along one edge, and t / size along the other.
      turn = cross(minus(b, a), minus(d, c))
      s = cross(minus(c, a), minus(d, c)) * turn.sign()
      t = cross(minus(c, a), minus(b, a)) * turn.sign()
      size = turn.abs()
      if 0 < s < size and 0 < t < size { return false }
    }
  }

  corners.size >= 3
}

// Three to seven corners on a grid that's small enough for them to line up often.
pub fn random_outline(edit rng: Rng) -> List<Pair> {
  var corners = List<Pair>()
  for _ in 0..3 + rng.below(5) { corners.push((rng.below(5) - 2, rng.below(5) - 2)) }
  corners
}
