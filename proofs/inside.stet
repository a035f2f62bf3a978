// Why the turn at the leftmost corner tells which side of every edge is the inside.
//
// Walk around the outline, and watch the number of edges that a ray down from your feet crosses. It
// changes between odd and even just where you turn back from left to right or from right to left.
// At the leftmost corner, the ray crosses nothing.

part of outline

// Whether the ray crosses an odd number of the first `count` edges.
spec fn is_odd(corners: [Point], point: Vector, count: Int) -> Bool {
  claim result == (range_list(0, count).count(edge => is_under(corners, edge, point)) % 2 == 1)

  count > 0 and is_odd(corners, point, count - 1) != is_under(corners, count - 1, point)
}

// Whether the segment from `hub` to `other` sets off underneath the one from `hub` to `toward`.
spec fn dips(hub: Vector, toward: Vector, other: Vector) -> Bool {
  opaque
  plane.order(hub, toward) == plane.order(hub, other)
    and plane.signed(plane.order(hub, toward), plane.side(hub, toward, other)) < 0
}

// Whether the rays from the points of a segment sweep over this point.
spec fn shades(from: Vector, to: Vector, point: Vector) -> Bool {
  opaque
  plane.order(from, point) == plane.order(point, to)
    and plane.signed(plane.order(from, point), plane.side(from, to, point)) < 0
}

// Going from p to q, the ray gains or loses the edge from a to b just when it sweeps over one of
// its ends. Each corner is the end of two edges, so these changes cancel out around the outline.
spec fn is_uneven(p: Vector, q: Vector, a: Vector, b: Vector) -> Bool {
  (passes_under(a, b, p) != passes_under(a, b, q)) != (shades(p, q, a) != shades(p, q, b))
}

spec fn are_distinct(a: Vector, b: Vector, c: Vector) -> Bool {
  plane.order(a, b) != 0 and plane.order(a, c) != 0 and plane.order(b, c) != 0
}

proof fn apart_is_even(p: Vector, q: Vector, a: Vector, b: Vector) {
  require p.z > 0, q.z > 0, a.z > 0, b.z > 0
  require are_distinct(p, a, b), are_distinct(q, a, b), plane.order(p, q) != 0
  require not plane.segments_meet(p, q, a, b)
  claim not is_uneven(p, q, a, b)

  plane.meeting_by_signs(p, q, a, b)
  plane.between_by_signs(p, a, b)
  plane.between_by_signs(q, a, b)
  plane.between_by_signs(a, p, q)
  plane.between_by_signs(b, p, q)
  plane.triangle(p, q, a)
  plane.triangle(p, q, b)
  plane.triangle(a, b, p)
  plane.triangle(a, b, q)
  plane.fan(p, q, a, b)
  plane.fan(q, p, a, b)
}

// An edge that shares an end with the walk is the exception.
proof fn joined_is_uneven(hub: Vector, toward: Vector, other: Vector) {
  require hub.z > 0, toward.z > 0, other.z > 0, are_distinct(hub, toward, other)

  spec does_dip = dips(hub, toward, other)
  claim is_uneven(hub, toward, other, hub) == does_dip
  claim is_uneven(toward, hub, hub, other) == does_dip

  plane.triangle(hub, toward, other)
  plane.pair(hub, toward)
}

// Whether a walk along the edge from its start may stop at this point.
spec fn is_stop(corners: [Point], edge: Int, stop: Vector) -> Bool {
  0 <= edge < corners.size
    and stop.z > 0
    and (stop == corner(corners, next(corners, edge)) or is_inside_edge(corners, edge, stop))
}

spec fn dips_at_start(corners: [Point], edge: Int) -> Bool {
  dips(
    corner(corners, edge),
    corner(corners, next(corners, edge)),
    corner(corners, previous(corners, edge)),
  )
}

spec fn dips_at_end(corners: [Point], edge: Int) -> Bool {
  end = next(corners, edge)
  dips(corner(corners, end), corner(corners, edge), corner(corners, next(corners, end)))
}

spec fn is_uneven_for(corners: [Point], edge: Int, stop: Vector, other: Int) -> Bool {
  is_uneven(
    corner(corners, edge),
    stop,
    corner(corners, other),
    corner(corners, next(corners, other)),
  )
}

internal proof fn are_apart(corners: [Point], first: Int, second: Int) {
  require is_simple(corners), 0 <= first < corners.size, 0 <= second < corners.size
  claim corners.size >= 3
  claim first == second
    or not (is_same_place(corners, first, second) or edges_meet(corners, first, second))
}

proof fn whole_edge(corners: [Point], edge: Int, other: Int) {
  require is_simple(corners), 0 <= edge < corners.size, 0 <= other < corners.size

  spec end = next(corners, edge)
  claim is_uneven_for(corners, edge, corner(corners, end), other)
    == ((other == previous(corners, edge) and dips_at_start(corners, edge))
      or (other == end and dips_at_end(corners, edge)))

  (p, q) = (corner(corners, edge), corner(corners, end))
  (a, b) = (corner(corners, other), corner(corners, next(corners, other)))
  are_apart(corners, edge, end)
  are_apart(corners, edge, next(corners, other))
  plane.pair(p, q)
  if other == previous(corners, edge) {
    joined_is_uneven(p, q, a)
  } else if other == end {
    joined_is_uneven(q, p, b)
  } else if other != edge {
    apart_is_even(p, q, a, b)
  }
}

proof fn part_of_edge(corners: [Point], edge: Int, stop: Vector, other: Int) {
  require is_simple(corners), 0 <= edge < corners.size, 0 <= other < corners.size
  require stop.z > 0, is_inside_edge(corners, edge, stop)
  claim is_uneven_for(corners, edge, stop, other)
    == (other == previous(corners, edge) and dips_at_start(corners, edge))

  (p, q) = (corner(corners, edge), corner(corners, next(corners, edge)))
  (a, b) = (corner(corners, other), corner(corners, next(corners, other)))
  are_apart(corners, edge, other)
  are_apart(corners, edge, next(corners, other))
  are_apart(corners, other, next(corners, other))
  no_corner_inside(corners, edge, stop, other)
  plane.part_of_segment(p, q, stop, a)
  if other == edge {
    plane.between_by_signs(stop, p, q)
    plane.triangle(p, q, stop)
  } else if other == previous(corners, edge) {
    joined_is_uneven(p, stop, a)
  } else {
    plane.part_meets_less(p, q, stop, a, b)
    apart_is_even(p, stop, a, b)
  }
}

// A point inside an edge isn't in the same place as any corner.
internal proof fn no_corner_inside(corners: [Point], edge: Int, point: Vector, at: Int) {
  require is_simple(corners), 0 <= edge < corners.size, 0 <= at < corners.size
  require point.z > 0, is_inside_edge(corners, edge, point)
  claim plane.order(point, corner(corners, at)) != 0

  (from, to) = (corner(corners, edge), corner(corners, next(corners, edge)))
  are_apart(corners, edge, at)
  if plane.order(point, corner(corners, at)) == 0 {
    plane.same_place_is_between(from, to, point, corner(corners, at))
  }
}

proof fn walk_along(corners: [Point], edge: Int, stop: Vector, count: Int) {
  require is_simple(corners), is_stop(corners, edge, stop), 0 <= count <= corners.size

  spec start = corner(corners, edge)
  spec reached = corner(corners, if count == corners.size { 0 } else { count })
  spec is_at_end = stop == corner(corners, next(corners, edge))
  claim (is_odd(corners, start, count) != is_odd(corners, stop, count))
    == ((shades(start, stop, corner(corners, 0)) != shades(start, stop, reached))
      != ((previous(corners, edge) < count and dips_at_start(corners, edge))
        != (next(corners, edge) < count and is_at_end and dips_at_end(corners, edge))))

  are_apart(corners, edge, edge)
  if count > 0 {
    walk_along(corners, edge, stop, count - 1)
    if is_at_end {
      whole_edge(corners, edge, count - 1)
    } else {
      part_of_edge(corners, edge, stop, count - 1)
    }
  }
}

// Whether the inside is on the right of this edge, judging by a ray from just past its start.
spec fn is_inside_right(corners: [Point], edge: Int) -> Bool {
  opaque
  (is_odd(corners, corner(corners, edge), corners.size) != dips_at_start(corners, edge))
    == goes_right(corners, edge)
}

proof fn next_edge_agrees(corners: [Point], edge: Int) {
  require is_simple(corners), 0 <= edge < corners.size
  claim is_inside_right(corners, next(corners, edge)) == is_inside_right(corners, edge)

  end = next(corners, edge)
  (from, hub, to) =
    (corner(corners, edge), corner(corners, end), corner(corners, next(corners, end)))
  walk_along(corners, edge, hub, corners.size)
  one_dips_if_turning_back(from, hub, to)
}

proof fn one_dips_if_turning_back(from: Vector, hub: Vector, to: Vector) {
  require from.z > 0, hub.z > 0, to.z > 0, are_distinct(from, hub, to)
  require not plane.segments_meet(from, hub, hub, to)
  claim (dips(hub, from, to) != dips(hub, to, from))
    == ((plane.order(from, hub) > 0) != (plane.order(hub, to) > 0))

  plane.triangle(from, hub, to)
  plane.between_by_signs(from, hub, to)
  plane.between_by_signs(to, from, hub)
}

proof fn all_edges_agree(corners: [Point], edge: Int) {
  require is_simple(corners), 0 <= edge < corners.size
  claim is_inside_right(corners, edge) == is_inside_right(corners, 0)

  if edge > 0 {
    all_edges_agree(corners, edge - 1)
    next_edge_agrees(corners, edge - 1)
  }
}

proof fn leftmost_crosses_nothing(corners: [Point], order: [Int], count: Int) {
  require is_sweep(corners, order), 0 <= count <= corners.size
  claim not is_odd(corners, corner(corners, order[0]), count)

  if count > 0 {
    leftmost_crosses_nothing(corners, order, count - 1)
    ranks_compare(corners, order, count - 1, order[0])
    ranks_compare(corners, order, order[0], next(corners, count - 1))
    prove not is_under(corners, count - 1, corner(corners, order[0]))
  }
}

internal proof fn leftmost_turn_decides(corners: [Point], order: [Int]) {
  require is_simple(corners), is_sweep(corners, order)

  spec leftmost = order[0]
  spec is_clockwise = plane.side(
    corner(corners, leftmost),
    corner(corners, next(corners, leftmost)),
    corner(corners, previous(corners, leftmost)),
  ) < 0
  claim goes_around(corners, is_clockwise)

  leftmost_crosses_nothing(corners, order, corners.size)
  ranks_compare(corners, order, leftmost, next(corners, leftmost))
  ranks_compare(corners, order, leftmost, previous(corners, leftmost))
  prove is_inside_right(corners, leftmost) == is_clockwise
  all_edges_agree(corners, leftmost)
  prove every edge in 0..corners.size {
    every point: Vector {
      if point.z > 0 and is_inside_edge(corners, edge, point) {
        is_inside_below(corners, point) == (is_clockwise == goes_right(corners, edge))
      }
    }
  } by {
    // What holds for the edge at the leftmost corner holds all the way around.
    all_edges_agree(corners, edge)
    if point.z > 0 and is_inside_edge(corners, edge, point) {
      whole_edge_agrees(corners, edge, point)
    }
  }
}

proof fn whole_edge_agrees(corners: [Point], edge: Int, point: Vector) {
  require is_simple(corners), 0 <= edge < corners.size
  require point.z > 0, is_inside_edge(corners, edge, point)
  claim is_inside_below(corners, point)
    == (is_inside_right(corners, edge) == goes_right(corners, edge))

  no_corner_inside(corners, edge, point, next(corners, edge))
  plane.pair(point, point)
  walk_along(corners, edge, point, corners.size)
}
