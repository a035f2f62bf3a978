// Times choosing for loads, and panics if it takes too long. It goes by CPU time, so that other
// work on the machine counts for little. test/timing.sh runs it.

import math { tau }
import pins { Contact, Fraction, Load, LoadChoice, Point, Push, RatedContact, Shape }
import random { Rng }
import unix { Process }

// Every pin has a strength of 1.
data Jig {
  shape: Shape,
  candidates: List<RatedContact>,
  loads: List<Load>,
  margin: Fraction? = none,
}

fn main() {
  var rng = random.new(1)
  for _ in 0..12 { keep_pace_with_checking(random_jig(edit rng)) }

  toolpath = Jig { ..ellipse(360), loads: cuts(3_600, 10.0), margin: Fraction(1, 100) }
  :borne(_, balances) = choose_within("a toolpath", toolpath, 30s) else panic("it's borne")
  if balances.size != 3_600 { panic("each cut has a balance") }

  heavy = Jig { ..ellipse(1_000), loads: pushes(10, 200.0) }
  if choose_within("hundreds of picks", heavy, 30s) is not :borne(_, _) { panic("it's borne") }

  too_heavy = Jig { ..heavy, loads: pushes(10, 400.0) }
  if choose_within("an overload", too_heavy, 2s) is not :overloaded(0, _) {
    panic("the first push is too great")
  }
}

// An answer has a balance for each load, so it can't come sooner than checking them would. However
// many loads and picks there are, it mustn't take many times that.
fn keep_pace_with_checking(jig: Jig) {
  start = cpu_time()
  :borne(chosen, _) = jig.choose() else panic("the candidates are strong enough")
  choosing = cpu_time() - start
  picks = chosen.map(at => jig.candidates[at])
  for load in jig.loads { _ = pins.check_load(jig.shape, picks, Fraction(1), load) }
  checking = cpu_time() - start - choosing
  expect_within("{picks.size} picks for {jig.loads.size} loads", choosing, checking * 6 + 1s)
}

// The loads are either many and light, or few and heavy, and come in order or shuffled.
fn random_jig(edit rng: Rng) -> Jig {
  corners = 300 + rng.below(400)
  (count, size) = if rng.below(2) == 0 {
    (100 + rng.below(300), 5 + rng.below(10))
  } else {
    (1 + rng.below(10), corners / (8 + rng.below(8)))
  }

  var loads = if rng.below(2) == 0 { cuts(count, F64(size)) } else { pushes(count, F64(size)) }
  if rng.below(2) == 0 { rng.shuffle(edit loads) }
  margin = if rng.below(2) == 0 { some(Fraction(1, 100)) } else { none }
  Jig { ..ellipse(corners), loads, margin }
}

fn choose_within(title: Str, jig: Jig, limit: Duration) -> LoadChoice {
  start = cpu_time()
  answer = jig.choose()
  expect_within(title, cpu_time() - start, limit)
  answer
}

fn expect_within(title: Str, time: Duration, limit: Duration) {
  Console.print("{title}: {time}, of at most {limit}")
  if time > limit { panic("choosing took too long") }
}

fn cpu_time() -> Duration { Duration.from_ms(Process.read_clock(:thread) / 1_000_000) }

fn Jig.choose(self) -> LoadChoice {
  pins.choose_for_loads(@shape, [], @candidates, Fraction(1), @loads, @margin)
}

// An ellipse with a rough candidate at the middle of each edge.
fn ellipse(count: Int) -> Jig {
  shape = Shape(List.filled_by(count, corner => {
    (cos, sin) = around(corner, count)
    Point(rounded(50.0 * cos), rounded(30.0 * sin))
  }))

  candidates = List.filled_by(count, edge => {
    at = shape.point_on_edge(edge, Fraction(1, 2)) else panic("that's inside an edge")
    RatedContact { contact: Contact { at, friction: Fraction(3, 10) } }
  })

  Jig { shape, candidates, loads: [] }
}

// A cutter that goes once around the origin.
fn cuts(count: Int, size: F64) -> List<Load> {
  List.filled_by(count, step => {
    (cos, sin) = around(step, count)
    at = Point(rounded(40.0 * cos), rounded(20.0 * sin))
    Load { pushes: [Push { at, x: rounded(-size * sin), y: rounded(size * cos) }] }
  })
}

// Pushes at the origin, in directions all around.
fn pushes(count: Int, size: F64) -> List<Load> {
  List.filled_by(count, step => {
    (cos, sin) = around(step, count)
    Load {
      pushes: [Push { at: Point.whole(0, 0), x: rounded(size * cos), y: rounded(size * sin) }],
    }
  })
}

fn around(step: Int, count: Int) -> (F64, F64) {
  angle = tau * F64(step) / F64(count)
  (angle.cos(), angle.sin())
}

fn rounded(number: F64) -> Fraction {
  Fraction.parse(number.to_fixed(3)) else panic("that's a decimal")
}
