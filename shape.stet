// A flat shape, whose outline is a polygon that doesn't cross or touch itself.

import ./fraction { Fraction }
import ./outline as outlines
import ./plane
import ./point { Edge, Point }

// Edge i runs from corner i to the next, and the last edge returns to corner 0.
pub type Shape {
  pub readonly corners: List<Point>,
  pub readonly is_clockwise: Bool,
  internal readonly edges: List<Edge>,
}
  claim @edges.size == @corners.size
  claim every at, edge in @edges {
    edge.from == @corners[at] and edge.to == @corners[(at + 1) % @corners.size]
  }
  claim outlines.is_simple(@corners)
  claim outlines.goes_around(@corners, @is_clockwise)

// Why some corners don't make a shape. Such an outline has no clear inside for a contact to push
// toward. The numbers are positions, counted from 0.
pub type BadShape = too_few_corners | repeated_corner(Size) | edges_meet(Size, Size)

pub BadShape is Shown {
  fn text(self) -> Text {
    match self {
      :too_few_corners => "a shape needs at least three corners"
      :repeated_corner(at) => "corner {at} repeats an earlier corner"
      :edges_meet(first, second) => "edges {first} and {second} cross, touch or overlap"
    }
  }
}

// The corners may go around in either direction, and the shape may be concave. The outline may end
// by repeating its first corner, as many drawing formats do.
pub fn Shape.new(outline: [Point]) -> Shape fails BadShape {
  claim if succeeds {
    outline == result.corners or outline == result.corners + [result.corners[0]]
  }

  spec listed = outlines.corners_of(outline)
  claim succeeds == outlines.is_simple(listed)
  claim if fails BadShape(refusal) { refusal.is_true_of(listed) }

  is_closed = outline.size > 1 and outline[0] == outline[outline.size - 1]
  corners = if is_closed { outline[..outline.size - 1] } else { outline }
  if corners.size < 3 { fail :too_few_corners }

  order = sweep_order(corners)
  edges = List.filled_by(corners.size, at => Edge(corners[at], corners[(at + 1) % corners.size]))
  if meeting_edges(corners, edges, order) is some((first, second)) {
    fail :edges_meet(first, second)
  }

  // The leftmost corner is convex, so the outline turns there the same way that it goes around.
  leftmost = order[0]
  is_clockwise = edges[leftmost].side(corners[(leftmost - 1).floor_mod(corners.size)]) < 0
  proof outlines.leftmost_turn_decides(corners, order)
  Shape { corners, is_clockwise, edges }
}

// Returns the corners' positions from left to right, or fails if two of them are in one place.
fn sweep_order(corners: [Point]) -> List<Int> fails BadShape {
  proved require corners.size >= 3
  claim if succeeds { outlines.is_sweep(corners, result) }
  claim if fails BadShape(refusal) { refusal.is_true_of(corners) }

  order = corners.sorted_indexes((a, b) => a.is_before(b))
  for rank in 1..order.size {
    (left, right) = (order[rank - 1], order[rank])
    if corners[left].is_before(corners[right]) { continue }

    // The sort is only proved for comparisons that can't run out of memory, so it's checked here.
    if corners[right].is_before(corners[left]) { panic("the corners have been sorted") }
    proof plane.pair(corners[left].value(), corners[right].value())
    fail :repeated_corner(max(left, right))
  }

  proof outlines.neighbors_make_a_sweep(corners, order)
  order
}

// Finds two edges that share more than a corner. It sweeps over the corners from left to right, in
// the order given, and only compares edges that are under the sweep at the same time.
fn meeting_edges(corners: [Point], edges: [Edge], order: [Int]) -> (Size, Size)? {
  proved require outlines.is_sweep(corners, order) and are_edges(corners, edges)
  claim if result is some((first, second)) {
    first < second < corners.size and outlines.edges_meet(corners, first, second)
  } else {
    outlines.is_simple(corners)
  }

  var open = List<Size>()
  for rank, corner in order {
    for half, edge in [Size((corner - 1).floor_mod(edges.size)), Size(corner)] {
      // The open edges are those with one end behind the sweep, and no two edges so far meet.
      invariant outlines.is_swept(corners, order, open, 2 * rank + half)

      spec before = open
      prove outlines.is_turn_of(corners, order, edge, 2 * rank + half)
      prove open.all_distinct(other => other) and every other in open { other < corners.size }
      if open.find(edge) is some(position) {
        _ = open.swap_remove(position)
        proof outlines.closing_keeps_sweep(corners, order, before, open, edge, 2 * rank + half)
      } else if open.first_where(other => edges[edge].meets(edges[other])) is some(other) {
        prove outlines.edges_meet(corners, edge, other)
        proof outlines.meeting_is_mutual(corners, edge, other)
        return (min(edge, other), max(edge, other))
      } else {
        prove every other in open { not outlines.edges_meet(corners, edge, other) } by {
          outlines.ends_differ(corners, order, edge, other)
        }

        proof outlines.opening_keeps_sweep(corners, order, open, edge, 2 * rank + half)
        open.push(edge)
      }
    }
  }

  proof outlines.swept_is_simple(corners, order, open)
  none
}

// Returns the point that's `share` of the way from corner `edge` to the next corner. It's exactly
// on the edge, which a rounded point on a sloping edge seldom is. Returns none unless the shape has
// that edge, and the share is between 0 and 1, and isn't either of them.
pub fn Shape.point_on_edge(self, edge: Int, share: Fraction) -> Point? {
  claim (result is not none) == (0 <= edge < @corners.size and 0 < share.top() < share.bottom())
  claim if result is some(point) {
    point.is_part_way(@corners[edge], @corners[(edge + 1) % @corners.size], share)
  }

  // So `check` never finds fault with where it is.
  claim if result is some(point) {
    point.is_between(@edges[edge].from, @edges[edge].to) and not @corners.has(point)
  }

  Edge { from, to, .. } = try @edges.get(edge)
  if share.sign() <= 0 or share.compare(Fraction(1)) >= 0 { return none }
  point = from.part_way_to(to, share)
  proof outlines.are_apart(@corners, edge, outlines.next(@corners, edge))
  proof plane.share_is_between(from.value(), to.value(), point.value(), share.top(), share.bottom())
  prove every at, corner in @corners { corner != point } by {
    outlines.no_corner_inside(@corners, edge, point.value(), at)
    plane.pair(point.value(), point.value())
  }

  point
}

// Looks for the edge that each point is inside. The points are sorted from left to right, so that
// an edge is only tried on those that come between its ends.
internal fn Shape.find_edges(self, points: [Point]) -> List<Size?> {
  claim result.size == points.size
  claim every at, found in result {
    if found is some(edge) { @is_inside_edge(edge, points[at]) }
  }

  order = points.sorted_indexes((a, b) => a.is_before(b))
  ranks = @corners.map(corner => order.partition_point(at => points[at].is_before(corner)))
  var found = List<Size?>.filled(points.size, none)
  for position, edge in @edges {
    (from, to) = (ranks[position], ranks[(position + 1) % ranks.size])
    for at in order[min(from, to)..max(from, to)] {
      if found[at] is none and edge.has_inside(points[at]) { found[at] = position }
    }
  }

  found
}

internal spec fn Shape.is_inside_edge(self, edge: Int, point: Point) -> Bool {
  0 <= edge < @edges.size and point.is_between(@edges[edge].from, @edges[edge].to)
}

spec fn are_edges(corners: [Point], edges: [Edge]) -> Bool {
  edges.size == corners.size and every at, edge in edges {
    edge.from.value() == outlines.corner(corners, at)
      and edge.to.value() == outlines.corner(corners, outlines.next(corners, at))
  }
}

spec fn BadShape.is_true_of(self, corners: [Point]) -> Bool {
  match self {
    :too_few_corners => corners.size < 3
    :repeated_corner(at) => at < corners.size
      and any earlier in 0..at { outlines.is_same_place(corners, earlier, at) }
    :edges_meet(first, second) =>
      first < second < corners.size and outlines.edges_meet(corners, first, second)
  }
}
