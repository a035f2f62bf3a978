// Tries margins on jigs whose answers were worked out by hand.

import pins { BadContact, BadMargin, Contact, Fraction }
import ./helpers/jigs {
  contacts_at, parse_contacts, percent, plate, quarters, square, tilted_plate,
}

test "a plate that's only wedged by rounding is loose" {
  tilted = tilted_plate()
  contacts = [2, 6, 8, 9].map(position => quarters(tilted)[position])
  expect pins.check_with_margin(tilted, contacts, Fraction(0)) is :held(_)
  expect pins.check_with_margin(tilted, contacts, percent) is :loose(_)
}

test "a tilted plate gets a pin on each end, and is loose if one end has no candidate" {
  tilted = tilted_plate()
  candidates = quarters(tilted)
  expect pins.choose_with_margin(tilted, [], candidates, percent) is :held(chosen, _)
    and chosen.any(at => 3 <= at <= 5)
    and chosen.any(at => 9 <= at <= 11)
  expect pins.choose_with_margin(tilted, [], candidates[..3] + candidates[6..], percent)
    is :loose(_)
}

test "without a margin, the tilted plate keeps its picks" {
  tilted = tilted_plate()
  expect pins.choose(tilted, [], quarters(tilted)) is :held(chosen, _) and chosen == [2, 6, 8, 9]
}

test "a plate keeps its four picks at a small margin, and gets six at a large one" {
  candidates = quarters(plate())
  expect pins.choose(plate(), [], candidates) is :held([2, 3, 8, 9], _)
  expect pins.choose_with_margin(plate(), [], candidates, percent) is :held([2, 3, 8, 9], _)
  expect pins.choose_with_margin(plate(), [], candidates, Fraction(1, 5))
    is :held([0, 2, 3, 6, 8, 9], _)
}

test "a motion whose greatest press ties with the margin slips" {
  contacts = contacts_at([(20, 0), (80, 0), (0, 30), (50, 60), (100, 30)])
  expect pins.check_with_margin(plate(), contacts, Fraction(23, 100)) is :held(_)
  expect pins.check_with_margin(plate(), contacts, Fraction(3, 13)) is :loose(_)
}

test "friction counts toward a press" {
  fingers = contacts_at([(1, 0), (2, 4)], Fraction(3, 10))
  expect pins.check_with_margin(square(), fingers, Fraction(1, 41)) is :held(_)
  expect pins.check_with_margin(square(), fingers, Fraction(1, 40)) is :loose(_)
}

// These are a hair from the middles of a 100 by 60 plate's edges, so they only just stop its turns.
fn near_middles() -> List<Contact> { parse_contacts("49.999 0, 100 30.001, 50.001 60, 0 29.999") }

test "contacts that only just hold get more pins" {
  candidates = contacts_at([(20, 0), (50, 60), (80, 0)])
  expect pins.choose_with_margin(plate(), near_middles(), candidates, Fraction(0))
      is :held(picks, _)
    and picks.is_empty()
  expect pins.choose_with_margin(plate(), near_middles(), candidates, percent)
      is :held(picks, forces)
    and picks == [0, 2]
    and forces.size == 6
}

test "a slip is blocked by the candidate with the greatest press, or the earliest of a tie" {
  candidates = contacts_at([(30, 0), (10, 0), (10, 0), (70, 0), (90, 0), (80, 0)])
  expect pins.choose_with_margin(plate(), near_middles(), candidates, percent) is :held(picks, _)
    and picks == [1, 4]
}

test "a negative margin is refused before a bad contact, and that before a bad candidate" {
  corner = contacts_at([(0, 0)])
  contacts = near_middles() + corner
  for listed in [near_middles(), contacts] {
    expect pins.check_with_margin(plate(), listed, percent.neg()) fails BadMargin.negative
    expect pins.choose_with_margin(plate(), listed, corner, percent.neg()) fails BadMargin.negative
  }

  expect pins.check_with_margin(plate(), contacts, percent) fails BadContact { position: 4, .. }
  expect pins.choose_with_margin(plate(), contacts, corner, percent) fails BadContact {
    role: :contact,
    position: 4,
    fault: :on_corner,
  }

  expect "{BadMargin.negative}" == "the margin is negative"
}

test "with a margin too, a square slides out of its open side" {
  sides = [(2, 0), (2, 4), (0, 2)]
  first = each(0..3)
  rotated = sides[first..] + sides[..first]
  contacts = contacts_at(if each(false, true) { rotated.reversed() } else { rotated })
  expect pins.check_with_margin(square(), contacts, percent) is :escapes(motion)
    and "{motion}" == "slide along (1, 0)"
  expect pins.choose_with_margin(square(), contacts[..1], contacts[1..], percent)
      is :escapes(motion)
    and "{motion}" == "slide along (1, 0)"
}
