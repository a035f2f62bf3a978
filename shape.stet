// A flat shape, whose outline is a polygon that doesn't cross or touch itself.

import ./fraction { Fraction }
import ./point { Edge, Point }

// Edge i runs from corner i to the next, and the last edge returns to corner 0.
pub type Shape {
  pub readonly corners: List<Point>,
  pub readonly is_clockwise: Bool,
  internal readonly edges: List<Edge>,
}
  claim @edges.size == @corners.size
  claim every at, edge in @edges {
    edge.from == @corners[at] and edge.to == @corners[(at + 1) % @corners.size]
  }

// Why some corners don't make a shape. Such an outline has no clear inside for a contact to push
// toward. The numbers are positions, counted from 0.
pub type BadShape = too_few_corners | repeated_corner(Size) | edges_meet(Size, Size)

pub BadShape is Shown {
  fn text(self) -> Text {
    match self {
      :too_few_corners => "a shape needs at least three corners"
      :repeated_corner(at) => "corner {at} repeats an earlier corner"
      :edges_meet(first, second) => "edges {first} and {second} cross, touch or overlap"
    }
  }
}

// The corners may go around in either direction, and the shape may be concave. The outline may end
// by repeating its first corner, as many drawing formats do.
pub fn Shape.new(outline: [Point]) -> Shape fails BadShape {
  claim if succeeds {
    outline == result.corners or outline == result.corners + [result.corners[0]]
  }

  is_closed = outline.size > 1 and outline[0] == outline[outline.size - 1]
  corners = if is_closed { outline[..outline.size - 1] } else { outline }
  if corners.size < 3 { fail :too_few_corners }

  order = corners.sorted_indexes((a, b) => a.is_before(b))
  for rank in 1..order.size {
    if corners[order[rank]] == corners[order[rank - 1]] { fail :repeated_corner(order[rank]) }
  }

  edges = List.filled_by(corners.size, at => Edge(corners[at], corners[(at + 1) % corners.size]))
  if meeting_edges(edges, order) is some((first, second)) { fail :edges_meet(first, second) }

  // The leftmost corner is convex, so the outline turns there the same way that it goes around.
  leftmost = order[0]
  is_clockwise = edges[leftmost].side(corners[(leftmost - 1).floor_mod(corners.size)]) < 0
  Shape { corners, is_clockwise, edges }
}

// Finds two edges that share more than a corner. It sweeps over the corners from left to right, in
// the order given, and only compares edges that are under the sweep at the same time.
fn meeting_edges(edges: [Edge], order: [Int]) -> (Size, Size)? {
  var open = List<Size>()
  for corner in order {
    for edge in [Size((corner - 1).floor_mod(edges.size)), Size(corner)] {
      if open.find(edge) is some(position) {
        _ = open.swap_remove(position)
      } else if open.first_where(other => edges[edge].meets(edges[other])) is some(other) {
        return (min(edge, other), max(edge, other))
      } else {
        open.push(edge)
      }
    }
  }

  none
}

// Returns the point that's `share` of the way from corner `edge` to the next corner. It's exactly
// on the edge, which a rounded point on a sloping edge seldom is. Returns none unless the shape has
// that edge, and the share is between 0 and 1, and isn't either of them.
pub fn Shape.point_on_edge(self, edge: Int, share: Fraction) -> Point? {
  Edge { from, to, .. } = try @edges.get(edge)
  if share.sign() <= 0 or share.compare(Fraction(1)) >= 0 { return none }
  Point(part_way(from.x(), to.x(), share), part_way(from.y(), to.y(), share))
}

fn part_way(from: Fraction, to: Fraction, share: Fraction) -> Fraction {
  from.add(to.sub(from).mul(share))
}
