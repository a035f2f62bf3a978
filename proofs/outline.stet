// Why a sweep from left to right finds any two edges that meet.

part of outline

internal spec fn previous(corners: [Point], at: Int) -> Int {
  if at == 0 { corners.size - 1 } else { at - 1 }
}

// Where a corner comes in the sweep.
internal spec fn rank_of(order: [Int], at: Int) -> Int {
  opaque

  claim result >= 0
  claim if order.has(at) { result < order.size and order[result] == at }

  order.find(at) else 0
}

// Whether `order` lists each of the corners once, from left to right, with no two in one place.
internal spec fn is_sweep(corners: [Point], order: [Int]) -> Bool {
  order.size == corners.size
    and corners.size >= 3
    and (every rank, at in order { 0 <= at < corners.size and rank_of(order, at) == rank })
    and (every at in 0..corners.size { order.has(at) })
    and is_rising(corners, order)
}

internal spec fn is_rising(corners: [Point], order: [Int]) -> Bool {
  opaque
  every later in 0..order.size {
    every earlier in 0..later {
      plane.order(corner(corners, order[earlier]), corner(corners, order[later])) > 0
    }
  }
}

internal proof fn neighbors_make_a_sweep(corners: [Point], order: [Int]) {
  require order.size == corners.size, corners.size >= 3, order.all_distinct(at => at)
  require (every at in order { 0 <= at < corners.size }),
    every at in 0..corners.size { order.has(at) }
  require every later in 1..order.size {
    plane.order(corner(corners, order[later - 1]), corner(corners, order[later])) > 0
  }

  claim is_sweep(corners, order)

  prove every later in 0..order.size {
    every earlier in 0..later {
      plane.order(corner(corners, order[earlier]), corner(corners, order[later])) > 0
    }
  } by {
    rises_to(corners, order, later)
  }
}

proof fn rises_to(corners: [Point], order: [Int], rank: Int) {
  require 0 <= rank < order.size
  require every later in 1..order.size {
    plane.order(corner(corners, order[later - 1]), corner(corners, order[later])) > 0
  }

  spec last = corner(corners, order[rank])
  claim every earlier in 0..rank { plane.order(corner(corners, order[earlier]), last) > 0 } by {
    rises_to(corners, order, rank - 1)
    plane.triangle(corner(corners, order[earlier]), corner(corners, order[rank - 1]), last)
  }
}

internal proof fn ranks_compare(corners: [Point], order: [Int], a: Int, b: Int) {
  require is_sweep(corners, order), 0 <= a < corners.size, 0 <= b < corners.size
  claim plane.order(corner(corners, a), corner(corners, b))
    == (rank_of(order, b) - rank_of(order, a)).sign()
  claim (rank_of(order, a) == rank_of(order, b)) == (a == b)

  plane.pair(corner(corners, a), corner(corners, b))
}

// The sweep takes two turns at each corner: one for the edge that ends there, and then one for the
// edge that starts there. This counts an edge's turns that come before the given one.
internal spec fn visits(corners: [Point], order: [Int], edge: Int, turn: Int) -> Int {
  (if 2 * rank_of(order, next(corners, edge)) < turn { 1 } else { 0 })
    + (if 2 * rank_of(order, edge) + 1 < turn { 1 } else { 0 })
}

// What's known before a turn. The open edges are those that have been visited once, and no two
// edges that have been visited meet.
internal spec fn is_swept(corners: [Point], order: [Int], open: [Size], turn: Int) -> Bool {
  opaque
  open.all_distinct(edge => edge)
    and (every edge in open { edge < corners.size })
    and (every edge: Size {
      if edge < corners.size { open.has(edge) == (visits(corners, order, edge, turn) == 1) }
    })
    and are_clear(corners, order, turn)
}

spec fn are_clear(corners: [Point], order: [Int], turn: Int) -> Bool {
  every first in 0..corners.size {
    every second in 0..corners.size {
      first == second
        or visits(corners, order, first, turn) == 0
        or visits(corners, order, second, turn) == 0
        or not edges_meet(corners, first, second)
    }
  }
}

internal spec fn is_turn_of(corners: [Point], order: [Int], edge: Int, turn: Int) -> Bool {
  0 <= edge < corners.size
    and (turn == 2 * rank_of(order, next(corners, edge)) or turn == 2 * rank_of(order, edge) + 1)
}

proof fn one_edge_a_turn(corners: [Point], order: [Int], edge: Int, turn: Int) {
  require is_sweep(corners, order), is_turn_of(corners, order, edge, turn)
  claim every other in 0..corners.size {
    visits(corners, order, other, turn + 1)
      == visits(corners, order, other, turn) + if other == edge { 1 } else { 0 }
  }
}

internal proof fn closing_keeps_sweep(
  corners: [Point],
  order: [Int],
  open: [Size],
  left_open: [Size],
  edge: Size,
  turn: Int,
) {
  require is_sweep(corners, order), is_turn_of(corners, order, edge, turn)
  require is_swept(corners, order, open, turn), open.has(edge)
  require left_open.all_distinct(other => other)
  require every other: Size { left_open.has(other) == (open.has(other) and other != edge) }
  claim is_swept(corners, order, left_open, turn + 1)

  one_edge_a_turn(corners, order, edge, turn)
}

internal proof fn opening_keeps_sweep(
  corners: [Point],
  order: [Int],
  open: [Size],
  edge: Size,
  turn: Int,
) {
  require is_sweep(corners, order), is_turn_of(corners, order, edge, turn)
  require is_swept(corners, order, open, turn), not open.has(edge)
  require every other in open { not edges_meet(corners, edge, other) }
  claim is_swept(corners, order, open + [edge], turn + 1)

  one_edge_a_turn(corners, order, edge, turn)

  // The edge is new. It was compared with each open edge, and each closed one is behind it.
  prove visits(corners, order, edge, turn) == 0
  prove every other in 0..corners.size {
    visits(corners, order, other, turn) == 0
      or not (edges_meet(corners, edge, other) or edges_meet(corners, other, edge))
  } by {
    if visits(corners, order, other, turn) == 2 {
      closed_is_behind(corners, order, other, edge, turn)
    }
  }
}

internal proof fn meeting_is_mutual(corners: [Point], first: Int, second: Int) {
  claim edges_meet(corners, first, second) == edges_meet(corners, second, first)
}

// An edge that the sweep has left behind can't meet one that it's only now reaching.
proof fn closed_is_behind(corners: [Point], order: [Int], closed: Int, edge: Int, turn: Int) {
  require is_sweep(corners, order), is_turn_of(corners, order, edge, turn)
  require 0 <= closed < corners.size
  require visits(corners, order, closed, turn) == 2, visits(corners, order, edge, turn) == 0
  claim not edges_meet(corners, closed, edge)

  here = if turn % 2 == 0 { next(corners, edge) } else { edge }
  ranks_compare(corners, order, closed, here)
  plane.kept_apart(
    corner(corners, closed),
    corner(corners, next(corners, closed)),
    corner(corners, here),
    corner(corners, edge),
    corner(corners, next(corners, edge)),
  )
}

internal proof fn swept_is_simple(corners: [Point], order: [Int], open: [Size]) {
  require is_sweep(corners, order), is_swept(corners, order, open, 2 * corners.size)
  claim is_simple(corners)

  prove every first in 0..corners.size {
    every second in 0..corners.size {
      first == second
        or not (is_same_place(corners, first, second) or edges_meet(corners, first, second))
    }
  } by {
    ranks_compare(corners, order, first, second)
    prove order.has(first) and order.has(second)
  }
}

// Two edges can only have the same two ends if a corner is repeated.
internal proof fn ends_differ(corners: [Point], order: [Int], first: Int, second: Int) {
  require is_sweep(corners, order), 0 <= first < corners.size, 0 <= second < corners.size
  require first != second
  claim not plane.have_same_ends(
    corner(corners, first),
    corner(corners, next(corners, first)),
    corner(corners, second),
    corner(corners, next(corners, second)),
  )

  ranks_compare(corners, order, first, second)
  ranks_compare(corners, order, first, next(corners, second))
  ranks_compare(corners, order, next(corners, first), second)
}
