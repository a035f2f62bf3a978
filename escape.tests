import ./tests/helpers/jigs { contacts_at, square }

// The best escape of a 4 by 4 square that the load drives, given one that it does.
fn driven(points: [(Int, Int)], load: Triple, known: Triple) -> Triple {
  best_driven(contact.place(square(), contacts_at(points), :contact), load, known)
}

test "a load that drives a slide is shown one" {
  motion = driven([(2, 0), (2, 4)], Triple(-1, 0, 5), Triple(0, -2, 1))
  expect motion.x.sign() < 0 and motion.y.is_zero() and motion.z.is_zero()
}

test "a slide that the load doesn't drive isn't shown" {
  expect driven([(2, 0), (2, 4)], Triple(0, 0, 5), Triple(0, -2, 1)) == Triple(0, -2, 1)
}

test "a driven turn gets clear of the pins if it can" {
  // A push down at x = 3 tips the square over a pin at x = 1, and off it.
  load = Triple(0, -1, -3)
  motion = driven([(1, 0)], load, Triple(0, 1, -1))
  expect motion.z.sign() < 0 and load.side(motion) > 0 and Triple(0, 1, 1).side(motion) > 0
}
