// Small numbers make for many limits that are parallel, equal, zero or in one plane.
type Small = Int where -2 <= it <= 2
type Row = (Int, Int, Int)

// Solves the limits, checks the evidence in plain Ints, and returns whether they balance.
fn is_balanced(rows: [Row]) -> Bool {
  match solve(rows.map(((x, y, z)) => Triple(x, y, z))) {
    :free(motion) => {
      (x, y, z) = (small(motion.x), small(motion.y), small(motion.z))
      expect (x, y, z) != (0, 0, 0)
      expect rows.all(row => row.0 * x + row.1 * y + row.2 * z >= 0)
      false
    }
    :balanced(weights) => {
      expect weights.size == rows.size
      var x = 0, y = 0, z = 0
      for at, weight in weights.map(small) {
        expect weight > 0
        x += weight * rows[at].0
        y += weight * rows[at].1
        z += weight * rows[at].2
      }

      expect (x, y, z) == (0, 0, 0)
      true
    }
  }
}

fn small(number: Integer) -> Int { number.to_int() else panic("the tests' numbers are small") }

expect not is_balanced([])
expect is_balanced([(1, 0, 0), (0, 1, 0), (0, 0, 1), (-1, -1, -1)])
expect is_balanced([(1, 0, 0), (-1, 0, 0), (0, 1, 0), (0, -1, 0), (0, 0, 1), (0, 0, -1)])
expect not is_balanced([(1, 0, 0), (-1, 0, 0), (0, 1, 0), (0, -1, 0), (0, 0, 1)])

test "limits that cancel out within a line or a plane leave a motion" {
  expect not is_balanced([(0, 0, 1), (0, 0, -1)])
  expect not is_balanced([(1, 0, 0), (0, 1, 0), (-1, -1, 0)])
}

test "a motion toward a goal is found if the limits allow one" {
  corner = [Triple(1, 0, 0), Triple(0, 1, 0), Triple(0, 0, 1)]
  expect solve_toward(corner, Triple(-1, 1, -1)) == Triple(0, 1, 0)
  expect solve_toward(corner, each(Triple(-1, 0, -1), Triple(0, 0, 0))) is none
}

test "a motion toward a goal is found even if the limits lie in one plane" {
  expect solve_toward([], Triple(0, 0, -5)) == Triple(0, 0, -1)
  slot = [Triple(1, 0, 0), Triple(-1, 0, 0), Triple(0, 1, 0)]
  expect solve_toward(slot, Triple(7, 1, 0)) == Triple(0, 1, 0)
  expect solve_toward(slot, each(Triple(7, -1, 0), Triple(0, 0, 0))) is none
}

test "every list of limits gets an answer with evidence" (rows: List<(Small, Small, Small)>) {
  _ = is_balanced(rows.map(((x, y, z)) => (x, y, z)))
}

test "ties never send the search round in circles" {
  var rng = random.new(1), balanced = 0
  for _ in 0..3_000 {
    var rows = List<Row>()
    for _ in 0..4 + rng.below(12) {
      rows.push((rng.below(5) - 2, rng.below(5) - 2, rng.below(3) - 1))
    }

    if is_balanced(rows) { balanced += 1 }
  }

  // Both answers have to be common for this to be a fair test.
  expect 1_000 < balanced < 2_500
}

test "twenty thousand limits in order around a circle are solved quickly" {
  limits = List.filled_by(20_000, at => {
    angle = F64(at) * 0.000_314
    Triple(scaled(angle.cos()), scaled(angle.sin()), scaled((2.0 * angle).sin()))
  })

  expect solve(limits) is :balanced(_)
}

fn scaled(number: F64) -> Int { (number * 1e12).to_int() else panic("a sine is small") }
