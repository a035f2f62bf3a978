// Times choosing for loads, and panics if it takes too long. It goes by CPU time, so that other
// work on the machine counts for little. test/timing.sh runs it.

import math { tau }
import pins { Contact, Fraction, Load, LoadChoice, Point, Push, RatedContact, Shape }
import unix { Process }

// Every pin has a strength of 1.
data Jig {
  shape: Shape,
  candidates: List<RatedContact>,
  loads: List<Load>,
  margin: Fraction? = none,
}

fn main() {
  toolpath = Jig { ..ellipse(360), loads: cuts(3_600, 10.0), margin: Fraction(1, 100) }
  :borne(_, balances) = choose_within("a toolpath", toolpath, 30s) else panic("it's borne")
  if balances.size != 3_600 { panic("each cut has a balance") }

  heavy = Jig { ..ellipse(1_000), loads: pushes(10, 200.0) }
  if choose_within("hundreds of picks", heavy, 30s) is not :borne(_, _) { panic("it's borne") }

  too_heavy = Jig { ..heavy, loads: pushes(10, 400.0) }
  if choose_within("an overload", too_heavy, 2s) is not :overloaded(0, _) {
    panic("the first push is too great")
  }
}

fn choose_within(title: Str, jig: Jig, limit: Duration) -> LoadChoice {
  start = cpu_time()
  answer = jig.choose()
  expect_within(title, cpu_time() - start, limit)
  answer
}

fn expect_within(title: Str, time: Duration, limit: Duration) {
  Console.print("{title}: {time}, of at most {limit}")
  if time > limit { panic("choosing took too long") }
}

fn cpu_time() -> Duration { Duration.from_ms(Process.read_clock(:thread) / 1_000_000) }

fn Jig.choose(self) -> LoadChoice {
  pins.choose_for_loads(@shape, [], @candidates, Fraction(1), @loads, @margin)
}

// An ellipse with a rough candidate at the middle of each edge.
fn ellipse(count: Int) -> Jig {
  shape = Shape(List.filled_by(count, corner => {
    (cos, sin) = around(corner, count)
    Point(rounded(50.0 * cos), rounded(30.0 * sin))
  }))

  candidates = List.filled_by(count, edge => {
    at = shape.point_on_edge(edge, Fraction(1, 2)) else panic("that's inside an edge")
    RatedContact { contact: Contact { at, friction: Fraction(3, 10) } }
  })

  Jig { shape, candidates, loads: [] }
}

// A cutter that goes once around the origin.
fn cuts(count: Int, size: F64) -> List<Load> {
  List.filled_by(count, step => {
    (cos, sin) = around(step, count)
    at = Point(rounded(40.0 * cos), rounded(20.0 * sin))
    Load { pushes: [Push { at, x: rounded(-size * sin), y: rounded(size * cos) }] }
  })
}

// Pushes at the origin, in directions all around.
fn pushes(count: Int, size: F64) -> List<Load> {
  List.filled_by(count, step => {
    (cos, sin) = around(step, count)
    Load {
      pushes: [Push { at: Point.whole(0, 0), x: rounded(size * cos), y: rounded(size * sin) }],
    }
  })
}

fn around(step: Int, count: Int) -> (F64, F64) {
  angle = tau * F64(step) / F64(count)
  (angle.cos(), angle.sin())
}

fn rounded(number: F64) -> Fraction {
  Fraction.parse(number.to_fixed(3)) else panic("that's a decimal")
}
