import ./tests/helpers/jigs { contacts_at, polygon, square }
import ./tests/helpers/model { Pair }

fn outcome(shape: Shape, contacts: [Contact]) -> Text {
  match check(shape, contacts) {
    :held(forces) => "held by {forces.map(force => "{force}").join(" ")}"
    :escapes(motion) => "{motion}"
  }
}

test "four pins hold a square if they oppose both turns" {
  contacts = contacts_at([(1, 0), (4, 3), (3, 4), (0, 1)])
  expect outcome(square(), contacts) == "held by (0, 1) (-1, 0) (0, -1) (1, 0)"
}

test "a square turns out of a pinwheel, clear of every pin" {
  :escapes(motion) = check(square(), contacts_at([(1, 0), (4, 1), (3, 4), (0, 3)]))
    else panic("nothing stops a clockwise turn")
  center = motion.center() else panic("every slide is stopped")
  expect motion.turn == Fraction(-1)
  for part in [center.x(), center.y()] {
    expect part.compare(Fraction(1)) > 0 and part.compare(Fraction(3)) < 0
  }
}

test "pins at the middles of the edges balance, but don't stop a turn at its first instant" {
  expect check(square(), contacts_at([(2, 0), (4, 2), (2, 4), (0, 2)])) is :escapes(motion)
    and motion.center() == Point.whole(2, 2)
    and motion.velocity_at(Point.whole(2, 0)) == (motion.turn.mul(Fraction(2)), Fraction(0))
}

test "a shape slides out through an open side" {
  contacts = contacts_at([(1, 0), (3, 0), (1, 4), (3, 4), (0, 2)])
  expect outcome(square(), contacts) == "slide along (1, 0)"
}

test "a square with an open side is shown the slide out, and not a turn that would jam" {
  sides: List<Pair> = [(2, 0), (2, 4), (0, 2)]
  first = each(0..3)
  rotated = sides[first..] + sides[..first]
  contacts = contacts_at(if each(false, true) { rotated.reversed() } else { rotated })
  expect outcome(square(), contacts) == "slide along (1, 0)"
  expect choose(square(), contacts[..1], contacts[1..]) is :escapes(motion)
    and "{motion}" == "slide along (1, 0)"
}

test "a plain slide is scaled so that the larger of its x and y is 1 or -1" {
  steep = polygon([(0, 0), (4, 0), (8, 12), (4, 12)])
  walls = contacts_at([(1, 3), (3, 9), (5, 3), (7, 9)])
  expect outcome(steep, walls + contacts_at([(2, 0)])) == "slide along (1/3, 1)"
  expect outcome(steep, walls + contacts_at([(6, 12)])) == "slide along (-1/3, -1)"

  shallow = polygon([(0, 0), (12, 4), (12, 8), (0, 4)])
  expect outcome(shallow, contacts_at([(3, 1), (9, 3), (3, 5), (9, 7), (12, 6)]))
    == "slide along (-1, -1/3)"
}

test "no contacts hold nothing, and nor does one with any friction" {
  expect outcome(square(), []) == "slide along (1, 0)"
  expect check(square(), contacts_at([(1, 0)], Fraction(1_000))) is :escapes(motion)
    and motion.center() is none
    and motion.y.compare(motion.x.mul(Fraction(1_000 * motion.x.sign()))) >= 0
}

test "two fingers hold only if the line between them is strictly inside both friction cones" {
  fingers: List<Pair> = [(1, 0), (3, 4)]
  just_enough = Fraction(1, 2).add(Fraction(1, Int.max_value()))
  expect outcome(square(), contacts_at(fingers, just_enough)) == "held by (1/2, 1) (-1/2, -1)"
  expect check(square(), contacts_at(fingers, each(Fraction(0), Fraction(1, 2)))) is :escapes(_)
}

test "a bad contact is refused even if the others hold the shape" {
  held = contacts_at([(1, 0), (4, 3), (3, 4), (0, 1)])
  expect check(square(), held + contacts_at([(4, 4)])) fails BadContact {
    position: 4,
    fault: :on_corner,
    role: :contact,
  }

  expect check(square(), held + contacts_at([(2, 2)])) fails BadContact {
    position: 4,
    fault: :off_boundary,
    role: :contact,
  }
}

test "the one candidate that closes the open side is chosen" {
  contacts = contacts_at([(1, 0), (3, 0), (1, 4), (3, 4), (0, 2)])
  candidates = contacts_at([(2, 0), (0, 1), (4, 1), (2, 4)])
  expect choose(square(), contacts, candidates) is :held(chosen, forces)
    and chosen == [2]
    and forces.size == 6
}

test "a shape that's already held needs no candidates" {
  held = contacts_at([(1, 0), (4, 3), (3, 4), (0, 1)])
  expect choose(square(), held, contacts_at([(2, 0)])) is :held(chosen, _) and chosen.is_empty()
}

test "if the candidates can't hold the shape, the motion gets past them all" {
  candidates = contacts_at([(3, 0), (1, 4), (3, 4), (0, 2)])
  expect choose(square(), contacts_at([(1, 0)]), candidates) is :escapes(motion)
    and "{motion}" == "slide along (1, 0)"
}

test "of the candidates that block an escape, the one that meets it most squarely is chosen" {
  // The house can only slide to the right, where it has a steep wall, an upright one and a roof.
  house = polygon([(0, 0), (10, 0), (12, 4), (12, 8), (4, 12), (0, 12)])
  contacts = contacts_at([(1, 0), (9, 0), (1, 12), (3, 12), (0, 6)])
  walls: List<Pair> = [(11, 2), (12, 6), (8, 10)]
  first = each(0..3)
  candidates = walls[first..] + walls[..first]
  expect choose(house, contacts, contacts_at(candidates)) is :held(chosen, _)
    and chosen.map(at => candidates[at]) == [(12, 6)]
}

test "friction doesn't make a glancing candidate look firmer than one that's met head on" {
  house = polygon([(0, 0), (10, 0), (12, 4), (12, 8), (4, 12), (0, 12)])
  contacts = contacts_at([(1, 0), (9, 0), (1, 12), (3, 12), (0, 6)])

  // The steep wall, the roof and the floor, each with enough friction to block the slide.
  (glancing, friction) =
    each(((11, 2), Fraction(3, 10)), ((8, 10), Fraction(6, 5)), ((5, 0), Fraction(6, 5)))
  expect choose(house, contacts, contacts_at([(12, 6), glancing], friction)) is :held(chosen, _)
    and chosen == [0]
}

test "of the candidates that block an escape equally well, the earliest is chosen" {
  contacts = contacts_at([(1, 0), (3, 0), (1, 4), (3, 4), (0, 2)])
  candidates = contacts_at(each([(4, 1), (4, 3)], [(4, 3), (4, 1)]))
  expect choose(square(), contacts, candidates) is :held(chosen, _) and chosen == [0]
}

test "a jig can need six pins" {
  // Three opposed pairs, whose lines of action don't meet in one point.
  outline: List<Pair> = [(0, 0), (6, 0), (8, 2), (8, 8), (2, 8), (0, 6)]
  candidates = contacts_at([(3, 0), (3, 8), (0, 3), (8, 3), (7, 1), (1, 7)])
  expect choose(polygon(outline), [], candidates) is :held(chosen, _) and chosen.size == 6
}

test "a bad candidate is refused even if it isn't needed" {
  held = contacts_at([(1, 0), (4, 3), (3, 4), (0, 1)])
  expect choose(square(), held, contacts_at([(2, 0), (0, 0)])) fails BadContact {
    role: :candidate,
    position: 1,
    fault: :on_corner,
  }
}

test "a bad contact is named before a bad candidate, even one that's earlier in its own list" {
  contacts = contacts_at([(1, 0), (2, 2), (4, 4)])
  candidates = contacts_at(each([(0, 0)], [(2, 0)]))
  expect choose(square(), contacts, candidates) fails BadContact {
    role: :contact,
    position: 1,
    fault: :off_boundary,
  }
}
