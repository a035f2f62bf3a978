import random
import ./bearing
import ./contact { Contact }
import ./fraction { Fraction }
import ./load { Load, Push }
import ./plan
import ./point { Point }
import ./shape { Shape }
import ./tests/helpers/drawn
import ./tests/helpers/jigs { as_rated, number, rated_at, square }
import ./tests/helpers/model
import ./tests/helpers/supports { supports_on }

fn is_overload(motion: Triple, supports: [Support], load: Resultant) -> Bool {
  var resisted = Integer.from_int(0)
  for support in supports { resisted = resisted.add(plan.most_resisted(support, motion)) }
  resisted.mul(load.total.unit).compare(load.total.scaled.dot(motion)) < 0
}

// A wrong guess changes no answer, so no test of the answers would notice that guesses had got bad.
test "guesses on random jigs are right, and their motions show the overload" {
  var rng = random.new(30), borne = 0, shown = 0
  for _ in 0..2_000 {
    corners = model.random_polygon(edit rng)
    touches = model.random_touches(edit rng, corners, 12)
    contacts = as_rated(touches.map(drawn.contact_of))
    supports = supports_on(Shape(corners.map(drawn.point_of)), contacts, Fraction(5, 2))
    load = Resultant(drawn.load_of(model.random_pull(edit rng, corners, touches)))
    fixed = rng.below(supports.size + 1)
    chosen = List<Size>.filled_by(supports.size - fixed, at => at)
    attempt = bearing.attempt(supports, load)
    if Estimate(supports[..fixed], supports[fixed..]).overload(chosen, load) is some(motion) {
      // Rounding can take a usage of exactly 1 either way.
      expect is_overload(motion, supports, load)
        or (attempt is :borne(best) and best.usage() == Fraction(1))
      shown += 1
    } else {
      expect attempt is :borne(_)
      borne += 1
    }
  }

  expect borne > 500 and shown > 500
}

// Guesses at a weight on the chosen ones of three pins in a row.
fn guess(chosen: [Size], strength: Fraction, weight: Fraction) -> Triple? {
  row = supports_on(square(), rated_at([(1, 0), (2, 0), (3, 0)]), strength)
  push = Push { at: Point.whole(2, 2), x: Fraction(0), y: weight.neg() }
  Estimate([], row).overload(chosen, Resultant(Load { pushes: [push] }))
}

test "only the chosen candidates count, and rounding alone doesn't overload them" {
  expect guess([0, 2], Fraction(1, 3), Fraction(2, 3)) is none
  expect guess([0, 2], Fraction(1, 3), Fraction(667, 1_000)) is not none
  expect guess([0, 1], Fraction(1, 3), Fraction(2, 3)) is not none
  expect guess([], Fraction(1), Fraction(0)) is none
}

test "numbers that no float can hold give a motion that shows nothing" {
  size = number(each("1e400", "1e-400"))
  expect guess([0, 1, 2], size, size) == Triple(0, 0, 0)
}

test "a row of pins on a slope is judged to a thousandth, however it's moved and enlarged" {
  (zoom, shift) =
    (each(Fraction(1, 1_000_000), Fraction(1), Fraction(1_000_000)), Fraction(each(0, 10_000)))
  wedge = Shape(
    [(0, 0), (100, 30), (0, 60)].map(
      ((x, y)) => Point(Fraction(x).add(shift).mul(zoom), Fraction(y).sub(shift).mul(zoom))
    )
  )
  places = List.filled_by(
    1_000,
    at => wedge.point_on_edge(0, Fraction(2 * at + 1, 2_000)) else panic("that's inside an edge"),
  )
  row = supports_on(wedge, as_rated(places.map(at => Contact { at })), Fraction(13))

  // The 801 pins that are nearest can bear 801 of these pushes, which are square to the slope.
  push = Push { at: places[400], x: Fraction(3), y: Fraction(-10) }
  estimate = Estimate(row, [])
  expect estimate.overload([], Resultant(Load { pushes: List.filled(800, push) })) is none
  heavy = Resultant(Load { pushes: List.filled(802, push) })
  expect estimate.overload([], heavy) is some(motion) and is_overload(motion, row, heavy)
}
