// Why the nearest point decides whether a contact can be snapped, and where it goes.

part of snapping

// A place inside an edge is no corner's, so checking finds no fault with it.
proof fn inside_is_well_placed(shape: Shape, spot: Vector, contact: Contact) {
  require spot.z > 0,
    nearest.is_inside_an_edge(shape, spot),
    plane.order(spot, contact.at.value()) == 0
  claim meaning.is_well_placed(shape, contact)

  if shape.edges.find_where(edge => plane.is_between(spot, edge.from.value(), edge.to.value()))
      is some(edge) {
    (from, to) = (shape.edges[edge].from.value(), shape.edges[edge].to.value())
    plane.same_place_is_between(from, to, spot, contact.at.value())
    prove every at, corner in shape.corners { corner != contact.at } by {
      outline.no_corner_inside(shape.corners, edge, spot, at)
    }
  }
}

proof fn nearest_decides(
  shape: Shape,
  contact: Contact,
  tolerance: Fraction,
  spot: Vector,
  is_corner: Bool,
) {
  require spot.z > 0, meaning.is_nearest(shape, contact.at, spot)
  require if is_corner {
    any corner in shape.corners { corner.value() == spot }
  } else {
    nearest.is_inside_an_edge(shape, spot)
  }

  spec fault = meaning.snap_fault_of(shape, contact, tolerance)
  claim if not meaning.is_within(contact.at, spot, tolerance) {
    fault == :too_far
  } else if is_corner {
    fault == :nearest_to_corner
  } else {
    fault is none
  }

  nearest_decides_reach(shape, contact.at, tolerance, spot)
  if shape.edges.find_where(edge => plane.is_between(spot, edge.from.value(), edge.to.value()))
      is some(edge) {
    prove every at, corner in shape.corners {
      not meaning.is_nearest(shape, contact.at, corner.value())
    } by {
      outline.no_corner_inside(shape.corners, edge, spot, at)
      nearest.nearest_is_one_place(shape, contact.at, spot, corner.value())
    }
  }
}

proof fn nearest_decides_reach(shape: Shape, point: Point, tolerance: Fraction, spot: Vector) {
  require spot.z > 0, meaning.is_nearest(shape, point, spot)
  claim meaning.is_in_reach(shape, point, tolerance) == meaning.is_within(point, spot, tolerance)

  prove every edge in 0..shape.edges.size {
    every other: Vector {
      if meaning.is_on_edge(shape, edge, other) and meaning.is_within(point, other, tolerance) {
        meaning.is_within(point, spot, tolerance)
      }
    }
  } by {
    nearer_is_within(point, spot, other, tolerance)
  }
}

proof fn nearer_is_within(point: Point, near: Vector, far: Vector, tolerance: Fraction) {
  spec to_near = plane.distance(point.value(), near)
  spec to_far = plane.distance(point.value(), far)

  require near.z > 0, far.z > 0, meaning.is_within(point, far, tolerance)
  require plane.compare(to_near, to_far) <= 0 or plane.compare(to_far, to_near) >= 0

  claim meaning.is_within(point, near, tolerance)
}

// A contact that checking finds no fault with is its own nearest point.
proof fn well_placed_stays(shape: Shape, contact: Contact, spot: Vector) {
  require meaning.is_well_placed(shape, contact),
    spot.z > 0,
    meaning.is_nearest(shape, contact.at, spot)
  claim plane.order(spot, contact.at.value()) == 0

  at = contact.at.value()
  if shape.edges.find_where(edge => contact.at.is_between(edge.from, edge.to)) is some(edge) {
    nearest.none_is_nearer(shape, contact.at, spot, edge, at)
    plane.itself_is_nearest(at, spot)
    plane.pair(at, spot)
  }
}

// A contact in the same place as the nearest spot is all that snapping promises.
proof fn twin_is_snapped(
  shape: Shape,
  measured: Contact,
  moved: Contact,
  tolerance: Fraction,
  spot: Vector,
) {
  require spot.z > 0,
    meaning.is_nearest(shape, measured.at, spot),
    nearest.is_inside_an_edge(shape, spot)
  require meaning.is_within(measured.at, spot, tolerance), plane.order(spot, moved.at.value()) == 0
  require moved.friction == measured.friction
  require moved == measured or plane.order(spot, measured.at.value()) != 0
  claim meaning.is_snapped(shape, measured, moved, tolerance)

  nearest.nearest_is_one_place(shape, measured.at, spot, moved.at.value())
  nearer_is_within(measured.at, moved.at.value(), spot, tolerance)
  inside_is_well_placed(shape, spot, moved)
  if meaning.is_well_placed(shape, measured) { well_placed_stays(shape, measured, spot) }
}

// A contact that checking finds no fault with is in reach at any tolerance, and isn't nearest to a
// corner.
internal proof fn well_placed_can_snap(shape: Shape, contact: Contact, tolerance: Fraction) {
  require meaning.is_well_placed(shape, contact)
  claim meaning.snap_fault_of(shape, contact, tolerance) is none

  at = contact.at.value()
  if shape.edges.find_where(edge => contact.at.is_between(edge.from, edge.to)) is some(edge) {
    prove plane.distance(at, at).above == 0
    prove meaning.is_on_edge(shape, edge, at) and meaning.is_within(contact.at, at, tolerance)
    prove every position, corner in shape.corners {
      not meaning.is_nearest(shape, contact.at, corner.value())
    } by {
      outline.no_corner_inside(shape.corners, edge, at, position)
      plane.pair(at, corner.value())
      if meaning.is_nearest(shape, contact.at, corner.value()) {
        well_placed_stays(shape, contact, corner.value())
      }
    }
  }
}
