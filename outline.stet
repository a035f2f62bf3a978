// What the claims about a shape's outline mean. None of this is compiled.

part proofs/outline

import ./plane
import ./point { Point }
import ./triple { Vector }

// Edge i runs from corner i to the next, and the last edge returns to corner 0.
internal spec fn next(corners: [Point], at: Int) -> Int {
  if at + 1 == corners.size { 0 } else { at + 1 }
}

internal spec fn corner(corners: [Point], at: Int) -> Vector {
  claim result.z > 0

  if corners.get(at) is some(point) { point.value() } else { Vector { x: 0, y: 0, z: 1 } }
}

// An outline's corners, without the repeat of the first that it may end on.
internal spec fn corners_of(outline: [Point]) -> [Point] {
  is_closed = outline.size > 1 and outline.first() == outline.last()
  if is_closed { outline[..outline.size - 1] } else { outline }
}

internal spec fn is_same_place(corners: [Point], first: Int, second: Int) -> Bool {
  plane.order(corner(corners, first), corner(corners, second)) == 0
}

// Whether two edges share a point that isn't just an end of both.
internal spec fn edges_meet(corners: [Point], first: Int, second: Int) -> Bool {
  plane.segments_meet(
    corner(corners, first),
    corner(corners, next(corners, first)),
    corner(corners, second),
    corner(corners, next(corners, second)),
  )
}

// Whether the corners make a polygon that doesn't cross or touch itself.
internal spec fn is_simple(corners: [Point]) -> Bool {
  opaque
  corners.size >= 3 and every first in 0..corners.size {
    every second in 0..corners.size {
      first == second
        or not (is_same_place(corners, first, second) or edges_meet(corners, first, second))
    }
  }
}
