import ./load { Load }
import ./tests/helpers/jigs { push, rated_at, square }
import ./tests/helpers/supports { supports_on }

// Shares a force and its torque among smooth pins of strength 1 around a 4 by 4 square.
fn shared_by(points: [(Int, Int)], load: (Int, Int, Int)) -> Text {
  supports = supports_on(square(), rated_at(points), Fraction(1))
  total = Resultant(Load { pushes: [push((load.0, load.1), (0, 0))], torque: Fraction(load.2) })
  Sharing { plan, unit, .. } = share(supports, total)
  if not plan.cost.shortfall.is_zero() { return "falls short" }
  efforts = plan.forces.map(force => Fraction.ratio(force.effort(), unit))
  "usage {Fraction.ratio(plan.cost.usage, unit)} by {efforts}"
}

expect shared_by([], (0, 0, 0)) == "usage 0 by []"
expect shared_by([(2, 0), (2, 4)], (0, 0, 0)) == "usage 0 by [0, 0]"
expect shared_by([(2, 0)], (0, -3, -6)) == "usage 3 by [3]"

test "a load that the pins can't cancel falls short" {
  expect shared_by([], (0, -3, -6)) == "falls short"
  expect shared_by([(2, 0)], each((0, 3, 6), (0, -3, -7))) == "falls short"
}

test "pins share a load as evenly as they can" {
  expect shared_by([(1, 0), (2, 0), (3, 0)], (0, -6, -12)) == "usage 2 by [2, 2, 2]"
  expect shared_by([(1, 0), (2, 0), (3, 0)], (0, -6, -15)) == "usage 3 by [0, 3, 3]"
}

test "pins squeeze if that lowers the usage, and not otherwise" {
  expect shared_by([(2, 0), (0, 2), (4, 2), (2, 4)], (0, -6, -12)) == "usage 6 by [6, 0, 0, 0]"

  // The two side pins take over some of the torque, so the two below can share the weight.
  expect shared_by([(1, 0), (3, 0), (0, 1), (4, 3)], (0, -6, -18)) == "usage 3 by [3, 3, 3, 3]"
}
