// Slow, plain geometry in Ints, for tests to compare the package with. It calls none of its code.

import random { Rng }

pub type Pair = (Int, Int)

pub fn minus(a: Pair, b: Pair) -> Pair { (a.0 - b.0, a.1 - b.1) }

pub fn cross(a: Pair, b: Pair) -> Int { a.0 * b.1 - a.1 * b.0 }

pub fn dot(a: Pair, b: Pair) -> Int { a.0 * b.0 + a.1 * b.1 }

pub fn edge_ends(corners: [Pair], edge: Int) -> (Pair, Pair) {
  (corners[edge], corners[(edge + 1) % corners.size])
}

// Whether the point is on the segment, counting its ends.
pub fn is_on(point: Pair, from: Pair, to: Pair) -> Bool {
  cross(minus(to, from), minus(point, from)) == 0
    and min(from.0, to.0) <= point.0 <= max(from.0, to.0)
    and min(from.1, to.1) <= point.1 <= max(from.1, to.1)
}

// Twice the area, by the shoelace formula. It's negative if the corners go clockwise.
pub fn double_area(corners: [Pair]) -> Int {
  var total = 0
  for edge in 0..corners.size {
    (from, to) = edge_ends(corners, edge)
    total += cross(from, to)
  }

  total
}

// A polygon is simple if each corner is on just its own two edges, and no edges cross.
pub fn is_simple(corners: [Pair]) -> Bool {
  for edge in 0..corners.size {
    (a, b) = edge_ends(corners, edge)
    if corners.count(corner => is_on(corner, a, b)) != 2 or a == b { return false }
    for other in 0..edge {
      (c, d) = edge_ends(corners, other)

      // The lines meet at s / size of the way along one edge, and t / size along the other.
      turn = cross(minus(b, a), minus(d, c))
      s = cross(minus(c, a), minus(d, c)) * turn.sign()
      t = cross(minus(c, a), minus(b, a)) * turn.sign()
      size = turn.abs()
      if 0 < s < size and 0 < t < size { return false }
    }
  }

  corners.size >= 3
}

// Three to seven corners on a grid that's small enough for them to line up often.
pub fn random_outline(edit rng: Rng) -> List<Pair> {
  var corners = List<Pair>()
  for _ in 0..3 + rng.below(5) { corners.push((rng.below(5) - 2, rng.below(5) - 2)) }
  corners
}

// Returns the outline with one more corner, close to the one before it. Keeping those that are
// still simple grows long, winding outlines, whose edges often line up or nearly touch.
pub fn with_random_corner(edit rng: Rng, corners: [Pair]) -> List<Pair> {
  at = rng.below(corners.size)
  added = (corners[at].0 + rng.below(9) - 4, corners[at].1 + rng.below(9) - 4)
  corners[..at + 1] + [added] + corners[at + 1..]
}

// A simple polygon with this many corners, which go around in either direction.
pub fn winding_polygon(edit rng: Rng, count: Int) -> List<Pair> {
  var corners: List<Pair> = [(0, 0), (6, 0), (0, 6)]
  while corners.size < count {
    grown = with_random_corner(edit rng, corners)
    if is_simple(grown) { corners = grown }
  }

  if rng.below(2) == 0 { corners.reverse() }
  corners.map(((x, y)) => (x * grid, y * grid))
}

// A contact inside the given edge. Its friction is a number of quarters.
pub data Touch { edge: Int, at: Pair, quarters: Int }

// Corners are multiples of this, so that points part of the way along an edge are whole too.
pub const grid = 6

pub fn random_polygon(edit rng: Rng) -> List<Pair> {
  loop {
    outline = random_outline(edit rng)
    if is_simple(outline) { return outline.map(((x, y)) => (x * grid, y * grid)) }
  }
}

// Returns up to `most` contacts. In half of the lists, none of them has friction.
pub fn random_touches(edit rng: Rng, corners: [Pair], most: Int) -> List<Touch> {
  var touches = List<Touch>()
  is_smooth = rng.below(2) == 0
  for _ in 0..rng.below(most + 1) {
    edge = rng.below(corners.size)
    (from, to) = edge_ends(corners, edge)
    (x, y) = minus(to, from)
    steps = 1 + rng.below(grid - 1)
    at = (from.0 + x / grid * steps, from.1 + y / grid * steps)
    touches.push(Touch { edge, at, quarters: if is_smooth { 0 } else { rng.below(5) } })
  }

  touches
}

// Finds the inward side by stepping a little way off the edge, and casting a ray to the right.
pub fn inward(corners: [Pair], touch: Touch) -> Pair {
  zoom = 100_000
  (start, end) = edge_ends(corners, touch.edge)
  left = (start.1 - end.1, end.0 - start.0)
  probe = (touch.at.0 * zoom + left.0, touch.at.1 * zoom + left.1)
  zoomed = corners.map(((x, y)) => (x * zoom, y * zoom))

  var is_inside = false
  for edge in 0..corners.size {
    (from, to) = edge_ends(zoomed, edge)
    is_level = (from.1 > probe.1) != (to.1 > probe.1)
    is_to_the_right = (cross(minus(to, from), minus(probe, from)) > 0) == (to.1 > from.1)
    if is_level and is_to_the_right { is_inside = not is_inside }
  }

  if is_inside { left } else { (-left.0, -left.1) }
}

// A motion's x, y and turn, or a force's x, y and torque.
type Row = (Int, Int, Int)

fn work(force: Row, motion: Row) -> Int {
  force.0 * motion.0 + force.1 * motion.1 + force.2 * motion.2
}

fn square_to_both(a: Row, b: Row) -> Row {
  (a.1 * b.2 - a.2 * b.1, a.2 * b.0 - a.0 * b.2, a.0 * b.1 - a.1 * b.0)
}

// A load. Each of its pushes is a point, and then a force.
pub data Pull { pushes: List<(Pair, Pair)>, torque: Int }

pub fn Pull.total(self) -> (Int, Int, Int) {
  torque = @torque + @pushes.sum(((at, force)) => cross(at, force))
  (@pushes.sum(((_, force)) => force.0), @pushes.sum(((_, force)) => force.1), torque)
}

// Half of the loads push straight against some of the contacts, so even a few pins can bear them.
pub fn random_pull(edit rng: Rng, corners: [Pair], touches: [Touch]) -> Pull {
  var pushes = List<(Pair, Pair)>()
  if rng.below(2) == 0 {
    for touch in touches {
      (x, y) = inward(corners, touch)
      if rng.below(2) == 0 { pushes.push((touch.at, (-x / grid, -y / grid))) }
    }

    return Pull { pushes, torque: 0 }
  }

  for _ in 0..rng.below(3) {
    at = (rng.below(41) - 20, rng.below(41) - 20)
    pushes.push((at, (rng.below(5) - 2, rng.below(5) - 2)))
  }

  Pull { pushes, torque: 10 * (rng.below(3) - 1) }
}

// The two sides of a contact's friction cone.
fn cone_sides(corners: [Pair], touch: Touch) -> List<Row> {
  (x, y) = inward(corners, touch)
  [touch.quarters, -touch.quarters].map(drag => {
    force = (4 * x + drag * y, 4 * y - drag * x)
    (force.0, force.1, cross(touch.at, force))
  })
}

// Every escape is a mix of those that just graze two limits, or one limit and a coordinate plane,
// or two of those planes. This tries them all.
fn basic_escapes(corners: [Pair], touches: [Touch]) -> List<Row> {
  limits = touches.flat_map(touch => cone_sides(corners, touch))
  planes = limits + [(1, 0, 0), (0, 1, 0), (0, 0, 1)]
  var escapes = List<Row>()
  for a in planes {
    for b in planes {
      motion = square_to_both(a, b)
      is_allowed = limits.all(limit => work(limit, motion) >= 0)
      if is_allowed and motion != (0, 0, 0) { escapes.push(motion) }
    }
  }

  escapes
}

pub fn holds(corners: [Pair], touches: [Touch]) -> Bool {
  basic_escapes(corners, touches).is_empty()
}

pub type Escape = slide | clear_turn | grazing_turn

// The best kind of escape from contacts that don't hold the shape. If each contact is left behind
// by some escape, then the sum of those leaves them all. With a load, only the escapes that it
// drives count, but adding enough of one of those to that sum makes it driven too.
pub fn best_escape(corners: [Pair], touches: [Touch], pull: Pull? = none) -> Escape {
  escapes = basic_escapes(corners, touches)
  slides = escapes.filter(motion => motion.2 == 0)
  if slides.any(slide => if pull is some(load) { work(load.total(), slide) > 0 } else { true }) {
    return :slide
  }

  can_clear = touches.all(touch => {
    push = inward(corners, touch)
    escapes.any(motion => work((push.0, push.1, cross(touch.at, push)), motion) > 0)
  })

  if can_clear { :clear_turn } else { :grazing_turn }
}

fn size(pair: Pair) -> Int { max(pair.0.abs(), pair.1.abs()) }

// The least margin at which some motion slips, as a numerator and a denominator. If nothing
// escapes, then the motions that press into no contact by more than 1 fill a solid. The fastest of
// them is at a vertex, where three presses are exactly 1. This tries every three.
pub fn least_loose_margin(corners: [Pair], touches: [Touch]) -> Pair {
  if not holds(corners, touches) { return (0, 1) }

  // A press is the larger of two terms, each of which is `-work(side, motion) / unit`.
  var terms = List<(Row, Int)>()
  for touch in touches {
    unit = 4 * size(inward(corners, touch))
    for (x, y, torque) in cone_sides(corners, touch) {
      terms.push_unique(((x / grid, y / grid, torque / grid), unit / grid))
    }
  }

  var least = (1, 0)
  for first, (a, p) in terms {
    for second, (b, q) in terms[..first] {
      for (c, r) in terms[..second] {
        // By Cramer's rule, the vertex is `motion / scale`.
        (u, v, w) = (square_to_both(b, c), square_to_both(c, a), square_to_both(a, b))
        (scale, sign) = (work(a, u).abs(), -work(a, u).sign())
        shares = (p * sign, q * sign, r * sign)
        (x, y, turn) = (
          work((u.0, v.0, w.0), shares),
          work((u.1, v.1, w.1), shares),
          work((u.2, v.2, w.2), shares),
        )

        if terms.any(((side, unit)) => -work(side, (x, y, turn)) > unit * scale) { continue }
        for corner in corners {
          speed = size((x - turn * corner.1, y + turn * corner.0))
          if scale * least.1 < least.0 * speed { least = (scale, speed) }
        }
      }
    }
  }

  least
}

// A point of the outline at `scaled / unit`, whose distance from some other is the square root of
// `square / unit²`.
pub data Landing { scaled: Pair, square: Int, unit: Int }

pub fn Landing.is_nearer(self, other: Landing) -> Bool {
  i128(@square) * other.unit * other.unit < i128(other.square) * @unit * @unit
}

// Returns each edge's nearest point, in the edges' order, and keeps those that no other beats.
pub fn nearest_points(corners: [Pair], measured: Pair) -> List<Landing> {
  landings = List.filled_by(corners.size, edge => {
    (from, to) = edge_ends(corners, edge)
    along = minus(to, from)
    unit = dot(along, along)
    share = dot(minus(measured, from), along).clamp(0, unit)
    scaled = (from.0 * unit + along.0 * share, from.1 * unit + along.1 * share)
    gap = minus(scaled, (measured.0 * unit, measured.1 * unit))
    Landing { scaled, square: dot(gap, gap), unit }
  })

  landings.filter(landing => not landings.any(other => other.is_nearer(landing)))
}
