// Loads, and what each one adds up to.

import ./fraction { Fraction }
import ./meaning
import ./point { Point }
import ./triple { Triple }
import ./wrench { Wrench }

// A force (x, y) at any point, on the shape or off it.
pub data Push { at: Point, x: Fraction, y: Fraction }

// Pushes and a counterclockwise torque, which all act together.
pub data Load { pushes: List<Push> = [], torque: Fraction = Fraction(0) }

// A load with its total, so that it's only added up once.
internal type Resultant { pub readonly load: Load, pub readonly total: Wrench }
  claim @total.value().equals(meaning.total_of(@load.pushes, @load.torque))

internal fn Resultant.new(load: Load) -> Resultant {
  claim result.load == load

  var total = Wrench(Triple(0, 0, 1).times(load.torque.numerator), load.torque.denominator)
  for at, push in load.pushes {
    invariant total.value().equals(meaning.total_of(load.pushes[..at], load.torque))

    more = push.wrench()
    sum = total.plus(more)
    proof wrench.equal_sums(
      sum.value(),
      total.value(),
      meaning.total_of(load.pushes[..at], load.torque),
      more.value(),
      meaning.amount_of(push),
    )
    total = sum
  }

  Resultant { load, total }
}

fn Push.wrench(self) -> Wrench {
  claim result.value().equals(meaning.amount_of(self))

  scaled = @at.exerting(@x.numerator.mul(@y.denominator), @y.numerator.mul(@x.denominator))
  Wrench(scaled, @x.denominator.mul(@y.denominator).mul(@at.scaled.z))
}
