// Snaps random points onto random polygons, and compares each answer with the model's. The points
// are on a coarse grid, so they often tie, land on a corner or move by exactly the tolerance.

import pins { BadSnap, Contact, Fraction, Shape }
import random
import ./helpers/drawn { contact_of, point_of, point_over }
import ./helpers/model { Pair }

type Outcome = moved | moved_by_tolerance | tied | too_far | on_corner

fn snap_as_in_model(corners: [Pair], shape: Shape, measured: Pair, reach: Int) -> Outcome {
  contacts = [Contact { at: point_of(measured) }]
  tolerance = Fraction(reach, 12)
  landings = model.nearest_points(corners, measured)
  places = landings.map(landing => point_over(landing.scaled, landing.unit))
  excess = landings[0].square - (reach * landings[0].unit).pow(2)
  if excess > 0 {
    expect pins.snap(shape, contacts, tolerance) fails BadSnap { position: 0, fault: :too_far }
    return :too_far
  }

  if shape.corners.has(places[0]) {
    expect pins.snap(shape, contacts, tolerance) fails BadSnap {
      position: 0,
      fault: :nearest_to_corner,
    }

    return :on_corner
  }

  moved = pins.snap(shape, contacts, tolerance)
  expect moved == [Contact { at: places[0] }]
  expect pins.check(shape, moved) is :escapes(_)
  expect pins.snap(shape, moved, Fraction(0)) == moved
  if places.any(place => place != places[0]) { return :tied }
  if excess == 0 and reach > 0 { :moved_by_tolerance } else { :moved }
}

test "contacts are moved or refused as in the model" {
  var rng = random.new(17), outcomes = List<Outcome>()
  for round in 0..400 {
    corners = if round % 10 == 0 {
      model.winding_polygon(edit rng, 20)
    } else {
      model.random_polygon(edit rng)
    }

    shape = Shape(corners.map(point_of))
    for _ in 0..25 {
      (x, y) = corners[rng.below(corners.size)]
      stride = 1 + rng.below(3)
      measured = (x + stride * (rng.below(5) - 2), y + stride * (rng.below(5) - 2))
      outcomes.push(snap_as_in_model(corners, shape, measured, rng.below(8)))
    }
  }

  // Each outcome has to be common for this to be a fair test.
  for outcome in Outcome.all { expect outcomes.count(other => other == outcome) >= 50 }
}

test "contacts that checking accepts come back unchanged, at any tolerance" {
  var rng = random.new(18)
  tolerance = each(Fraction(0), Fraction(1, 1_000), Fraction(1_000))
  for _ in 0..300 {
    corners = model.random_polygon(edit rng)
    contacts = model.random_touches(edit rng, corners, 9).map(contact_of)
    expect pins.snap(Shape(corners.map(point_of)), contacts, tolerance) == contacts
  }
}
