// Guesses whether some pins bear a load, in floats, far faster than sharing it exactly.
// No answer rests on a guess, so one that's wrong only costs time.
//
// It's the method of sharing.stet, but it only looks at the usage, and stops once that's down to 1.

import big { Integer }
import ./load { Resultant }
import ./picks
import ./support { Support }
import ./triple { Triple }
import ./wrench { Wrench }

// A jig in floats, from which to guess whether any choice of its candidates bears a load. For each
// fixed pin and each candidate, it has the Support's extremes, as measured in the frame.
internal type Estimate { frame: Frame, fixed: List<List<Rough>>, candidates: List<List<Rough>> }

internal fn Estimate.new(fixed: [Support], candidates: [Support]) -> Estimate {
  claim result.count() == candidates.size

  frame = Frame(fixed.map(place_of) + candidates.map(place_of))
  Estimate {
    frame,
    fixed: fixed.map(support => support.extremes.map(force => frame.measure(force))),
    candidates: candidates.map(support => support.extremes.map(force => frame.measure(force))),
  }
}

// Differences that are less than this share of the load are put down to rounding. It's well above a
// float's own error, which gets divided by this when the pins' forces all lie in one plane.
const noise = 1e-7

// A plan isn't replaced by one that drains it less than this, which would magnify the rounding.
const least_drain = 1e-6

// Rounding can send the search round in circles. It otherwise takes a few dozen steps at most.
const most_steps = 100

// Returns none if the fixed pins and the chosen ones seem to bear the load. Otherwise it returns a
// motion in which the load seems to do more work than they can resist.
internal fn Estimate.overload(self, chosen: [Size], load: Resultant) -> Triple? {
  proved require picks.are_positions(chosen, @count())

  if load.total.scaled.is_zero() { return none }
  needed = @frame.measure(load.total).times(-1.0)

  // These are the totals of three plans, each with a usage of 1. The first three are made up, so
  // they're too slight to matter, and just give the search somewhere to start.
  slight = noise * needed.size()
  var basis = [
    Rough { x: slight.copysign(needed.x) },
    Rough { y: slight.copysign(needed.y) },
    Rough { z: slight.copysign(needed.z) },
  ]

  var prices = Rough {}
  for _ in 0..most_steps {
    normals = normals_of(basis)
    shares = normals.map(normal => normal.dot(needed).abs())
    if shares[0] + shares[1] + shares[2] <= 1.0 + noise { return none }

    prices = normals[0].plus(normals[1]).plus(normals[2])
    entering = @best_total(chosen, prices)
    if prices.dot(entering) <= 1.0 + noise { break }
    leaving = first_to_run_out(shares, normals.map(normal => normal.dot(entering))) else break
    basis[leaving] = entering
  }

  @frame.exact_motion(prices.times(-1.0))
}

// For each plan, a vector whose dot product with any total is that plan's share of it.
fn normals_of(basis: [Rough; 3]) -> [Rough; 3] {
  [a, b, c] = basis
  scale = 1.0 / a.dot(b.cross(c))
  [b.cross(c).times(scale), c.cross(a).times(scale), a.cross(b).times(scale)]
}

fn first_to_run_out(shares: [F64], drains: [F64]) -> Size? {
  proved require shares.size == 3 and drains.size == 3
  claim if result is some(at) { at < 3 }

  [0, 1, 2].filter(at => drains[at] > least_drain).min_by(at => shares[at] / drains[at])
}

fn Estimate.best_total(self, chosen: [Size], prices: Rough) -> Rough {
  proved require picks.are_positions(chosen, @count())

  var total = Rough {}
  for extremes in @fixed { total = total.plus(best_of(extremes, prices)) }
  for at in chosen { total = total.plus(best_of(@candidates[at], prices)) }
  total
}

fn best_of(extremes: [Rough], prices: Rough) -> Rough {
  var best = Rough {}
  for force in extremes {
    if prices.dot(force) > prices.dot(best) { best = force }
  }

  best
}

// Torques are taken about a pin, and divided by the distance to the farthest other one. They're
// then of a size with the forces, wherever the shape is drawn and in whatever units.
data Frame { center: Rough, reach: F64 }

fn Frame.new(places: [Rough]) -> Frame {
  center = places.first() else Rough {}
  reach = places.map(place => place.plus(center.times(-1.0)).size()).max() else 0.0
  Frame { center, reach: if reach > 0.0 { reach } else { 1.0 } }
}

fn place_of(support: Support) -> Rough {
  at = support.pin.contact.at.scaled
  Rough { ..Rough(at, at.z), z: 0.0 }
}

fn Frame.measure(self, wrench: Wrench) -> Rough {
  force = Rough(wrench.scaled, wrench.unit)
  Rough { ..force, z: (force.z - @center.cross(force).z) / @reach }
}

// Only a motion's direction matters, so it's scaled up until rounding to whole numbers is harmless.
// A guess that has overflowed becomes a motion of zero, which shows nothing.
fn Frame.exact_motion(self, motion: Rough) -> Triple {
  (large, nothing) = (motion.times(1e60), Triple(0, 0, 0))
  turn = large.z / @reach
  Triple {
    x: Integer.from_float(large.x + turn * @center.y) else return nothing,
    y: Integer.from_float(large.y - turn * @center.x) else return nothing,
    z: Integer.from_float(turn) else return nothing,
  }
}

// A force with its torque, a motion or a point.
data Rough { x: F64 = 0.0, y: F64 = 0.0, z: F64 = 0.0 }

// What's too large for a float spoils the guess, and nothing else.
fn Rough.new(scaled: Triple, unit: Integer) -> Rough {
  Rough {
    x: scaled.x.divide_to_float(unit) else F64.infinity(),
    y: scaled.y.divide_to_float(unit) else F64.infinity(),
    z: scaled.z.divide_to_float(unit) else F64.infinity(),
  }
}

fn Rough.size(self) -> F64 { @x.abs() + @y.abs() + @z.abs() }

fn Rough.plus(self, other: Rough) -> Rough {
  Rough { x: @x + other.x, y: @y + other.y, z: @z + other.z }
}

fn Rough.times(self, factor: F64) -> Rough {
  Rough { x: @x * factor, y: @y * factor, z: @z * factor }
}

fn Rough.dot(self, other: Rough) -> F64 { @x * other.x + @y * other.y + @z * other.z }

fn Rough.cross(self, other: Rough) -> Rough {
  Rough {
    x: @y * other.z - @z * other.y,
    y: @z * other.x - @x * other.z,
    z: @x * other.y - @y * other.x,
  }
}

// How many candidates there are.
internal spec fn Estimate.count(self) -> Int { @candidates.size }
