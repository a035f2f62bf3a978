// Tries the package on many corners, and on numbers that no float or Int could hold.

import big { Integer }
import math { tau }
import pins { BadContact, BadSnap, Contact, Fraction, Load, Point, Push, RatedContact, Shape }
import random
import ./helpers/jigs { plate, pushing, square }

fn exactly(number: F64) -> Fraction { Fraction.from_float(number) else panic("it's finite") }

fn all_around(shape: Shape, share: Fraction, friction: Fraction = Fraction(0)) -> List<Contact> {
  List.filled_by(shape.corners.size, edge => Contact {
    at: shape.point_on_edge(edge, share) else panic("that's inside an edge"),
    friction,
  })
}

fn middles(shape: Shape) -> List<Contact> { all_around(shape, Fraction(1, 2)) }

test "four of a thousand candidates hold an ellipse that was drawn in floats" {
  ellipse = Shape(List.filled_by(1_000, corner => {
    angle = tau * F64(corner) / 1_000.0
    Point(exactly(50.0 * angle.cos()), exactly(30.0 * angle.sin()))
  }))

  candidates = middles(ellipse)
  expect pins.check(ellipse, candidates) is :held(forces) and forces.size == 1_000
  :held(chosen, _) = pins.choose(ellipse, [], candidates) else panic("the candidates hold it")
  expect chosen.size == 4

  // A careless pick ends with two pins on neighboring edges, in a grip that barely holds.
  for at, pick in chosen { expect (chosen[(at + 1) % 4] - pick).floor_mod(1_000) >= 100 }
}

test "pins at the middles of a circle's chords always let it turn about its center" {
  // These corners are exactly on the unit circle, and nearly all have different denominators.
  corners = List.filled_by(200, corner => {
    step = corner - 100
    Point(Fraction(400 - step * step, 400 + step * step), Fraction(40 * step, 400 + step * step))
  })

  circle = Shape(corners)
  expect pins.choose(circle, [], middles(circle)) is :escapes(motion)
    and motion.center() == Point.whole(0, 0)
}

test "a shift of one part in 10^400 decides whether a square is held" {
  shape = square(2)
  shift = Fraction.ratio(Integer.from_int(1), Integer.from_int(10).pow(400))
  before = Fraction(1, 2).sub(shift)
  after = Fraction(1, 2).add(shift)
  contacts = List.filled_by(4, edge => Contact {
    at: shape.point_on_edge(edge, if edge % 2 == 0 { before } else { after })
      else panic("that's inside an edge"),
  })

  expect pins.check(shape, middles(shape)) is :escapes(_)
  expect pins.check(shape, contacts) is :held(_)
}

// A gear with sixty teeth, as it might be traced from a scan.
fn gear(count: Int) -> List<Point> {
  List.filled_by(count, corner => {
    angle = tau * F64(corner) / F64(count)
    radius = 50.0 + 2.0 * (60.0 * angle).sin()
    Point(exactly(radius * angle.cos()), exactly(radius * angle.sin()))
  })
}

// Trying every edge for every candidate would run into the limit on a test's work.
test "pins are chosen for a gear with a candidate on each of twenty thousand edges" {
  shape = Shape(gear(20_000))
  expect pins.choose(shape, [], middles(shape)) is :held(chosen, _) and chosen.size == 4
}

test "a gear with a contact on each of twenty thousand edges is checked by a margin" {
  shape = Shape(gear(20_000))
  contacts = middles(shape)
  expect pins.check_with_margin(shape, contacts, Fraction(1, 100)) is :held(_)
  expect pins.check_with_margin(shape, contacts, Fraction(2)) is :loose(_)
}

fn disc(count: Int) -> Shape {
  Shape(List.filled_by(count, corner => {
    angle = tau * F64(corner) / F64(count)
    Point(exactly(50.0 * angle.cos()), exactly(50.0 * angle.sin()))
  }))
}

// Each pick trims just a little from the motions that slip, so picking can't be how it finds out.
test "a disc that's only held by its facets is loose, whichever of many candidates are picked" {
  shape = disc(10_000)
  candidates = all_around(shape, Fraction(1, 4)) + all_around(shape, Fraction(3, 4))
  expect pins.choose_with_margin(shape, [], candidates, Fraction(1, 100)) is :loose(_)
}

test "a few of many fingers hold a disc by nearly the margin that all of them would" {
  shape = disc(20_000)
  fingers = all_around(shape, Fraction(1, 2), Fraction(3, 10))
  fixed = each(0, 10_000)
  expect pins.choose_with_margin(shape, fingers[..fixed], fingers[fixed..], Fraction(21, 50))
      is :held(chosen, _)
    and 0 < chosen.size <= 8
}

test "a disc turns clear of a pinwheel of twenty thousand pins" {
  shape = disc(20_000)
  contacts = all_around(shape, Fraction(1, 4))
  :escapes(motion) = pins.check(shape, contacts) else panic("nothing stops a clockwise turn")
  for edge in 0..contacts.size by 100 {
    (from, to) = (shape.corners[edge], shape.corners[edge + 1])
    (x, y) = motion.velocity_at(contacts[edge].at)
    expect to.x().sub(from.x()).mul(y).compare(to.y().sub(from.y()).mul(x)) > 0
  }
}

// A bar that stands upright, with both of its long sides cut into short edges.
fn bar(count: Int) -> List<Point> {
  side = List.filled_by(count / 2, step => exactly(0.1 * F64(step)))
  side.map(y => Point(exactly(1.1), y)) + side.reversed().map(y => Point(exactly(0.1), y))
}

type Listing = backward | shuffled | crowded

test "many contacts on many edges are placed or refused quickly, however they're listed" {
  count = 20_000
  shape = Shape(if each(true, false) { gear(count) } else { bar(count) })
  var contacts = middles(shape), rng = random.new(10)
  listing = each(Listing.all)
  match listing {
    :backward => contacts.reverse()
    :shuffled => rng.shuffle(edit contacts)
    :crowded => contacts = List.filled(count, contacts[count - 2])
  }

  expect (pins.check(shape, contacts) is :held(_)) == (listing != :crowded)
  contacts.push(Contact { at: shape.corners[count - 1] })
  expect pins.check(shape, contacts) fails BadContact { position: 20_000, fault: :on_corner, .. }
}

// Every friction and strength is a different float, so their exact sums are very long.
fn unlike_pins(shape: Shape) -> List<RatedContact> {
  var rng = random.new(14), contacts = List<RatedContact>()
  for touch in middles(shape) {
    contact = Contact { ..touch, friction: exactly(0.3 * rng.float()) }
    contacts.push(RatedContact { contact, strength: exactly(50.0 + 50.0 * rng.float()) })
  }

  contacts
}

// Ten pushes of this size, in directions all around.
fn cuts(size: F64) -> List<Load> {
  List.filled_by(10, at => {
    angle = tau * F64(at) / 10.0 + 0.1
    push = Push {
      at: Point.whole(at - 5, 4),
      x: exactly(size * angle.cos()),
      y: exactly(size * angle.sin()),
    }

    Load { pushes: [push], torque: Fraction(at - 5) }
  })
}

test "a hundred unlike contacts share a load exactly" {
  shape = Shape(gear(100))
  load = cuts(1_000.0)[1]
  :borne(balance) =
    pins.check_load(shape, unlike_pins(shape), Fraction(1), load) else panic("there are plenty")
  var left_over = load.pushes[0].x
  for force in balance.forces { left_over = left_over.add(force.x) }
  expect left_over.sign() == 0
}

test "about a dozen of a thousand candidates are picked for ten loads" {
  shape = disc(1_000)
  margin = each(none, Fraction(1, 100))
  expect pins.choose_for_loads(shape, [], unlike_pins(shape), Fraction(1), cuts(300.0), margin)
      is :borne(chosen, balances)
    and 10 <= chosen.size <= 16
    and balances.size == 10
}

test "a load that a thousand candidates can't bear is found out quickly" {
  shape = plate()
  below = List.filled_by(1_000, at => RatedContact {
    contact: Contact { at: Point(Fraction(2 * at + 1, 20), Fraction(0)) },
  })

  weight = pushing((0, -1_001), (50, 30))
  expect pins.choose_for_loads(shape, [], below, Fraction(1), [weight]) is :overloaded(0, usage)
    and usage == Fraction(1_001, 1_000)
  expect pins.choose_for_loads(shape, [], below, Fraction(1), cuts(1.0)) is :gives_way(0, _)
}

fn to_three_decimals(number: Fraction) -> Fraction {
  text = (number.to_float() else panic("it's small")).to_fixed(3)
  Fraction.parse(text) else panic("that's a decimal")
}

test "a thousand measured contacts are snapped onto a gear of a thousand corners" {
  shape = Shape(gear(1_000))
  measured = middles(shape).map(touch => Contact {
    at: Point(to_three_decimals(touch.at.x()), to_three_decimals(touch.at.y())),
  })

  moved = pins.snap(shape, measured, Fraction(1, 1_000))
  expect pins.check_with_margin(shape, moved, Fraction(1, 100)) is :held(forces)
    and forces.size == 1_000
}

test "a shift of one part in 10^400 decides a contact's edge, and whether it's too far" {
  shape = square(2)
  shift = Fraction.ratio(Integer.from_int(1), Integer.from_int(10).pow(400))
  measured = [Contact { at: Point(Fraction(1), Fraction(1).add(shift)) }]
  gap = Fraction(1).sub(shift)
  expect pins.snap(shape, measured, gap) == [Contact { at: Point.whole(1, 2) }]
  expect pins.snap(shape, measured, gap.sub(shift)) fails BadSnap { position: 0, fault: :too_far }
}
