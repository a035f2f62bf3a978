// Why the best of the edges' nearest points is the outline's, and why there's only one such place.

part of nearest

// Whether the spot, which is on this edge, is to be taken over every point of the first few.
spec fn leads(shape: Shape, point: Point, edge: Int, spot: Vector, count: Int) -> Bool {
  opaque
  every rival in 0..count {
    every other: Vector {
      if meaning.is_on_edge(shape, rival, other) {
        meaning.is_preferred(point, edge, spot, rival, other)
      }
    }
  }
}

spec fn is_best_on(shape: Shape, point: Point, edge: Int, spot: Vector) -> Bool {
  0 <= edge < shape.edges.size
    and plane.is_nearest_on(
      spot,
      shape.edges[edge].from.value(),
      shape.edges[edge].to.value(),
      point.value(),
    )
}

proof fn leads_its_edge(shape: Shape, point: Point, edge: Int, spot: Vector, other: Vector) {
  require is_best_on(shape, point, edge, spot), meaning.is_on_edge(shape, edge, other)
  claim meaning.is_preferred(point, edge, spot, edge, other)

  if plane.order(spot, other) == 0 { plane.same_place_is_as_far(point.value(), spot, other) }
}

proof fn three_spots(point: Point, a: Vector, b: Vector, c: Vector) {
  require a.z > 0, b.z > 0, c.z > 0

  spec to_a = plane.distance(point.value(), a)
  spec to_b = plane.distance(point.value(), b)
  spec to_c = plane.distance(point.value(), c)
  claim plane.compare(to_b, to_a) == -plane.compare(to_a, to_b)
  claim plane.can_cancel(
    plane.compare(to_a, to_b),
    plane.compare(to_b, to_c),
    -plane.compare(to_a, to_c),
  )

  plane.three_lengths(to_a, to_b, to_c)
}

proof fn nearer_leads(
  shape: Shape,
  point: Point,
  edge: Int,
  best: Vector,
  next: Int,
  spot: Vector,
) {
  require 0 <= edge < next, best.z > 0, leads(shape, point, edge, best, next)
  require is_best_on(shape, point, next, spot)

  spec is_nearer =
    plane.compare(plane.distance(point.value(), spot), plane.distance(point.value(), best)) < 0
  spec winning_edge = if is_nearer { next } else { edge }
  spec winner = if is_nearer { spot } else { best }
  claim leads(shape, point, winning_edge, winner, next + 1)

  prove every rival in 0..next + 1 {
    every other: Vector {
      if meaning.is_on_edge(shape, rival, other) {
        meaning.is_preferred(point, winning_edge, winner, rival, other)
      }
    }
  } by {
    three_spots(point, spot, best, other)
    if rival == next { leads_its_edge(shape, point, next, spot, other) }
  }
}

// No point of the outline is nearer than the nearest.
internal proof fn none_is_nearer(
  shape: Shape,
  point: Point,
  spot: Vector,
  rival: Int,
  other: Vector,
) {
  require meaning.is_nearest(shape, point, spot), meaning.is_on_edge(shape, rival, other)
  claim plane.compare(plane.distance(point.value(), spot), plane.distance(point.value(), other))
    <= 0
}

// The nearest point is one place, however it's scaled.
internal proof fn nearest_is_one_place(shape: Shape, point: Point, spot: Vector, other: Vector) {
  require meaning.is_nearest(shape, point, spot), other.z > 0
  claim meaning.is_nearest(shape, point, other) == (plane.order(spot, other) == 0)

  count = shape.edges.size
  prove any edge in 0..count {
    meaning.is_on_edge(shape, edge, spot) and leads(shape, point, edge, spot, count)
  }

  prove every edge in 0..count {
    if meaning.is_on_edge(shape, edge, spot) and leads(shape, point, edge, spot, count) {
      meaning.is_nearest(shape, point, other) == (plane.order(spot, other) == 0)
    }
  } by {
    if plane.order(spot, other) == 0 {
      twin_is_nearest(shape, point, edge, spot, other)
    } else if meaning.is_nearest(shape, point, other) {
      plane.pair(spot, other)
      three_spots(point, spot, other, other)
    }
  }
}

proof fn twin_is_nearest(shape: Shape, point: Point, edge: Int, spot: Vector, twin: Vector) {
  require meaning.is_on_edge(shape, edge, spot), leads(shape, point, edge, spot, shape.edges.size)
  require twin.z > 0, plane.order(spot, twin) == 0
  claim meaning.is_nearest(shape, point, twin)

  (from, to) = (shape.edges[edge].from.value(), shape.edges[edge].to.value())
  plane.triangle(spot, twin, from)
  plane.triangle(spot, twin, to)
  if plane.is_between(spot, from, to) { plane.same_place_is_between(from, to, spot, twin) }
  plane.same_place_is_as_far(point.value(), spot, twin)
  prove every rival in 0..shape.edges.size {
    every other: Vector {
      if meaning.is_on_edge(shape, rival, other) {
        meaning.is_preferred(point, edge, twin, rival, other)
      }
    }
  } by {
    three_spots(point, spot, twin, other)
    plane.triangle(spot, twin, other)
  }
}
