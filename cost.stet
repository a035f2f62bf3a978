// What a plan for sharing a load costs.

import big { Integer }
import ./triple { Vector }

// Each part only breaks ties in the one before. The shortfall is how much of a plan's total is made
// up and comes from no pin, and the effort is that of all of its forces. Savings and profits have
// the same three parts.
internal data Cost { shortfall: Integer, usage: Integer, effort: Integer }

internal fn Cost.zero() -> Cost {
  claim result.value().is_zero()

  zero = Integer.from_int(0)
  Cost { shortfall: zero, usage: zero, effort: zero }
}

internal fn Cost.plus(self, other: Cost) -> Cost {
  claim result.value() == @value().plus(other.value())

  Cost {
    shortfall: @shortfall.add(other.shortfall),
    usage: @usage.add(other.usage),
    effort: @effort.add(other.effort),
  }
}

internal fn Cost.minus(self, other: Cost) -> Cost {
  claim result.value() == @value().plus(other.value().times(-1))

  Cost {
    shortfall: @shortfall.sub(other.shortfall),
    usage: @usage.sub(other.usage),
    effort: @effort.sub(other.effort),
  }
}

internal fn Cost.times(self, factor: Integer) -> Cost {
  claim result.value() == @value().times(factor.value())

  Cost { shortfall: @shortfall.mul(factor), usage: @usage.mul(factor), effort: @effort.mul(factor) }
}

internal fn Cost.exceeds(self, other: Cost) -> Bool {
  claim result == @value().is_after(other.value())

  (@shortfall.compare(other.shortfall), @usage.compare(other.usage), @effort.compare(other.effort))
    > (0, 0, 0)
}

// Proofs take a cost as a Vector, so that they can use the same lemmas on scaling and order as they
// do for other vectors.
internal spec fn vector_of(shortfall: Int, usage: Int, effort: Int) -> Vector {
  Vector { x: shortfall, y: usage, z: effort }
}

internal spec fn Cost.value(self) -> Vector {
  vector_of(@shortfall.value(), @usage.value(), @effort.value())
}
