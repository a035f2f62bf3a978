// Forces with their torques, as exact amounts and not just directions.

part proofs/wrench

import big { Integer }
import ./fraction
import ./meaning { Amount }
import ./triple { Triple }

// A force (x, y) and its torque about the origin (z), which are `scaled` divided by `unit`.
internal type Wrench { pub readonly scaled: Triple, pub readonly unit: Integer }
  claim @unit.value() > 0

// Takes out any common factor, since the units of many wrenches get multiplied together.
internal fn Wrench.new(scaled: Triple, unit: Integer) -> Wrench {
  proved require unit.value() > 0
  claim result.value().equals(Amount { scaled: scaled.value(), unit: unit.value() })
  claim result.unit.value() <= unit.value()

  common = greatest_divisor(greatest_divisor(unit, scaled.x), greatest_divisor(scaled.y, scaled.z))
  Wrench {
    scaled: Triple {
      x: fraction.divide_exactly(scaled.x, common),
      y: fraction.divide_exactly(scaled.y, common),
      z: fraction.divide_exactly(scaled.z, common),
    },
    unit: fraction.divide_exactly(unit, common),
  }
}

internal fn Wrench.plus(self, other: Wrench) -> Wrench {
  claim result.value().equals(@value().plus(other.value()))

  Wrench(@scaled.times(other.unit).plus(other.scaled.times(@unit)), @unit.mul(other.unit))
}

// The least number that each wrench's unit divides.
internal fn common_unit(wrenches: [Wrench]) -> Integer {
  claim 0 < result.value() <= product_of_units(wrenches, wrenches.size)

  var common = Integer.from_int(1)
  for at, wrench in wrenches {
    invariant 0 < common.value() <= product_of_units(wrenches, at)

    factor = fraction.divide_exactly(wrench.unit, greatest_divisor(common, wrench.unit))
    common = common.mul(factor)
  }

  common
}

// The wrench times a common unit, which makes it whole.
internal fn Wrench.scaled_by(self, common: Integer) -> Triple {
  claim @value().equals(Amount { scaled: result.value(), unit: common.value() })

  @scaled.times(fraction.divide_exactly(common, @unit))
}

fn greatest_divisor(a: Integer, b: Integer) -> Integer { a.magnitude.gcd(b.magnitude).to_integer() }

internal spec fn Wrench.value(self) -> Amount {
  Amount { scaled: @scaled.value(), unit: @unit.value() }
}

internal spec fn product_of_units(wrenches: [Wrench], count: Int) -> Int {
  claim result > 0

  if not 0 < count <= wrenches.size { return 1 }
  product_of_units(wrenches, count - 1) * wrenches[count - 1].value().unit
}
