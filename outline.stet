// What the claims about a shape's outline mean. None of this is compiled.

part proofs/inside, proofs/outline

import ./plane
import ./point { Point }
import ./triple { Vector }

// Edge i runs from corner i to the next, and the last edge returns to corner 0.
internal spec fn next(corners: [Point], at: Int) -> Int {
  if at + 1 == corners.size { 0 } else { at + 1 }
}

internal spec fn corner(corners: [Point], at: Int) -> Vector {
  claim result.z > 0

  if corners.get(at) is some(point) { point.value() } else { Vector { x: 0, y: 0, z: 1 } }
}

// An outline's corners, without the repeat of the first that it may end on.
internal spec fn corners_of(outline: [Point]) -> [Point] {
  is_closed = outline.size > 1 and outline.first() == outline.last()
  if is_closed { outline[..outline.size - 1] } else { outline }
}

internal spec fn is_same_place(corners: [Point], first: Int, second: Int) -> Bool {
  plane.order(corner(corners, first), corner(corners, second)) == 0
}

// Whether two edges share a point that isn't just an end of both.
internal spec fn edges_meet(corners: [Point], first: Int, second: Int) -> Bool {
  plane.segments_meet(
    corner(corners, first),
    corner(corners, next(corners, first)),
    corner(corners, second),
    corner(corners, next(corners, second)),
  )
}

// Whether the corners make a polygon that doesn't cross or touch itself.
internal spec fn is_simple(corners: [Point]) -> Bool {
  opaque
  corners.size >= 3 and every first in 0..corners.size {
    every second in 0..corners.size {
      first == second
        or not (is_same_place(corners, first, second) or edges_meet(corners, first, second))
    }
  }
}

internal spec fn is_inside_edge(corners: [Point], edge: Int, point: Vector) -> Bool {
  plane.is_between(point, corner(corners, edge), corner(corners, next(corners, edge)))
}

// Whether an edge goes to the right, or straight up.
internal spec fn goes_right(corners: [Point], edge: Int) -> Bool {
  plane.order(corner(corners, edge), corner(corners, next(corners, edge))) > 0
}

// Whether a ray down from the point crosses the segment. The ray leans ever so slightly to the
// right, so it never hits a corner or runs along an edge.
spec fn passes_under(from: Vector, to: Vector, point: Vector) -> Bool {
  opaque
  (plane.order(from, point) > 0 and plane.order(point, to) > 0 and plane.side(from, to, point) > 0)
    or (plane.order(from, point) < 0
      and plane.order(point, to) < 0
      and plane.side(from, to, point) < 0)
}

spec fn is_under(corners: [Point], edge: Int, point: Vector) -> Bool {
  passes_under(corner(corners, edge), corner(corners, next(corners, edge)), point)
}

// Whether that ray starts inside the polygon, which is so if it crosses an odd number of edges on
// its way out.
internal spec fn is_inside_below(corners: [Point], point: Vector) -> Bool {
  opaque
  range_list(0, corners.size).count(edge => is_under(corners, edge, point)) % 2 == 1
}

// Whether the inside is on the right of the outline all the way around, or else on its left. The
// right of an edge that goes to the right is below it.
internal spec fn goes_around(corners: [Point], is_clockwise: Bool) -> Bool {
  opaque
  every edge in 0..corners.size {
    every point: Vector {
      if point.z > 0 and is_inside_edge(corners, edge, point) {
        is_inside_below(corners, point) == (is_clockwise == goes_right(corners, edge))
      }
    }
  }
}
