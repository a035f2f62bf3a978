import ./fraction { Fraction }
import ./tests/helpers/jigs { as_rated, contacts_at, rated_at, square }
import ./tests/helpers/supports { supports_on }

// A rough pin under a square with a strength of 1/2, and a smooth one on its left with 1/3.
fn two_pins() -> List<Support> {
  rated = rated_at([(2, 0)], Fraction(1)) + as_rated(contacts_at([(0, 1)]), Fraction(1, 3))
  supports_on(square(), rated, Fraction(1, 2))
}

fn best_at(shortfall: Triple, usage: Triple, effort: Triple) -> Plan {
  Prices { shortfall, usage, effort, unit: Integer.from_int(1) }.best_plan(two_pins())
}

fn text_of(cost: Cost) -> Text {
  "shortfall {cost.shortfall}, usage {cost.usage}, effort {cost.effort}"
}

const nothing = Triple(0, 0, 0)

test "each pin exerts the force that does the most work" {
  plan = best_at(nothing, Triple(2, 1, 0), nothing)
  expect plan.forces == [Triple(3, 3, 6), Triple(4, 0, -4)]
  expect plan.total == Triple(7, 3, 2) and text_of(plan.cost) == "shortfall 0, usage 12, effort 10"
  expect best_at(nothing, Triple(0, 1, 0), nothing).forces == [Triple(0, 1, 2), nothing]
}

test "a shortfall counts before the usage, and effort only breaks ties" {
  expect best_at(Triple(-1, 0, 0), Triple(9, 0, 0), nothing).forces == [Triple(-1, 1, 2), nothing]
  expect best_at(nothing, Triple(0, -1, 0), Triple(2, 9, 0)).forces == [nothing, Triple(1, 0, -1)]

  // A force that saves no more effort than it takes isn't worth exerting.
  expect best_at(nothing, nothing, Triple(1, 0, 0)).forces == [nothing, nothing]
}

test "plans mix in proportion to their weights" {
  up = best_at(nothing, Triple(0, 1, 0), nothing)
  made_up = Plan.made_up(two_pins(), Triple(1, 1, 1))
  mix = up.mixed(Integer.from_int(2), made_up, Integer.from_int(3))
  expect mix.forces == [Triple(0, 2, 4), nothing]
  expect mix.total == Triple(3, 5, 7) and text_of(mix.cost) == "shortfall 3, usage 4, effort 2"
}
