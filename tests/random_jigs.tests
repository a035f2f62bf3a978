// Tries the package on random polygons and contacts, as a user would call it. Each verdict is
// compared with the model's, and its evidence is worked through again in fractions.

import pins { Contact, Force, Fraction, Motion, Point, Shape }
import random
import ./helpers/drawn { contact_of, is_in_cone, kind_of, magnitude, point_of }
import ./helpers/model { Pair, Touch }

// Works out a point's velocity from a motion's text alone, as someone who reads it would.
fn velocity_as_printed(text: Str, point: Point) -> (Fraction, Fraction) {
  (words, some(pair)) = text.trim_suffix(")").cut('(') else panic("a motion names two numbers")
  [x, y] = pair.split(',').filter_map(part => Fraction.parse(part.trim()))
    else panic("a motion names two numbers")

  // With y up, a counterclockwise turn lifts a point that's to the right of the center.
  (right, above) = (point.x().sub(x), point.y().sub(y))
  match words {
    "slide along " => (x, y)
    "turn counterclockwise about " => (above.neg(), right)
    "turn clockwise about " => (above, right.neg())
    else => panic("a motion is a slide or a turn")
  }
}

fn expect_escape(corners: [Pair], touches: [Touch], motion: Motion) {
  expect [motion.x, motion.y, motion.turn].any(part => part.sign() != 0)
  for touch in touches {
    (x, y) = motion.velocity_at(point_of(touch.at))
    expect (x, y) == velocity_as_printed("{motion}", point_of(touch.at))
    expect is_in_cone(corners, touch, x, y, :velocity)
  }

  expect kind_of(corners, touches, motion) == model.best_escape(corners, touches)
}

fn expect_balance(corners: [Pair], touches: [Touch], forces: [Force]) {
  expect forces.size == touches.size
  var x = Fraction(0), y = Fraction(0), torque = Fraction(0)
  for position, force in forces {
    at = point_of(touches[position].at)
    expect is_in_cone(corners, touches[position], force.x, force.y, :force)
    expect force.torque == at.x().mul(force.y).sub(at.y().mul(force.x))
    x = x.add(force.x)
    y = y.add(force.y)
    torque = torque.add(force.torque)
  }

  expect [x, y, torque].all(total => total.sign() == 0)
}

// Compares a verdict with the model's, checks its evidence, and returns whether it's held.
fn is_held_as_in_model(corners: [Pair], touches: [Touch]) -> Bool {
  verdict = pins.check(Shape(corners.map(point_of)), touches.map(contact_of))
  expect (verdict is :held(_)) == model.holds(corners, touches)
  match verdict {
    :escapes(motion) => expect_escape(corners, touches, motion)
    :held(forces) => expect_balance(corners, touches, forces)
  }

  verdict is :held(_)
}

test "verdicts match the model, and their evidence stands up" {
  var rng = random.new(3), held = 0
  for _ in 0..3_000 {
    corners = model.random_polygon(edit rng)
    touches = model.random_touches(edit rng, corners, 9)
    if is_held_as_in_model(corners, touches) { held += 1 }
  }

  // Both verdicts have to be common for this to be a fair test.
  expect 750 < held < 2_250
}

test "verdicts match the model on winding outlines of forty corners" {
  var rng = random.new(8), held = 0
  for _ in 0..20 {
    corners = model.winding_polygon(edit rng, 40)
    for _ in 0..15 {
      if is_held_as_in_model(corners, model.random_touches(edit rng, corners, 9)) { held += 1 }
    }
  }

  expect 75 < held < 225
}

test "an escape is a slide if it can be, or else gets clear of every contact if it can" {
  var rng = random.new(11), kinds = List<model.Escape>()
  for _ in 0..4_000 {
    corners = model.random_polygon(edit rng)
    touches = model.random_touches(edit rng, corners, 6)
    :escapes(motion) =
      pins.check(Shape(corners.map(point_of)), touches.map(contact_of)) else continue
    expect_escape(corners, touches, motion)
    kinds.push(kind_of(corners, touches, motion))
  }

  // Each kind has to come up for this to be a fair test.
  for kind in model.Escape.all { expect kinds.count(other => other == kind) >= 10 }
}

test "adding a contact anywhere in the list never frees a held shape" {
  var rng = random.new(4)
  for _ in 0..300 {
    corners = model.random_polygon(edit rng)
    shape = Shape(corners.map(point_of))
    var contacts = List<Contact>(), was_held = false
    for touch in model.random_touches(edit rng, corners, 16) {
      contacts.insert(rng.below(contacts.size + 1), contact_of(touch))
      is_held = pins.check(shape, contacts) is :held(_)
      expect is_held or not was_held
      was_held = is_held
    }
  }
}

fn fault_at(shape: Shape, pair: Pair) -> pins.Fault? {
  _ = pins.check(shape, [Contact { at: point_of(pair) }]) catch refusal { return refusal.fault }
  none
}

test "of all the points on a grid, just those inside an edge are accepted" {
  var rng = random.new(5)
  for _ in 0..40 {
    corners = model.random_polygon(edit rng)
    shape = Shape(corners.map(point_of))
    for x in -13..=13 {
      for y in -13..=13 {
        is_on_boundary = any edge in 0..corners.size {
          model.is_on((x, y), corners[edge], corners[(edge + 1) % corners.size])
        }

        expect fault_at(shape, (x, y))
          == if corners.has((x, y)) {
            :on_corner
          } else if is_on_boundary {
            none
          } else {
            :off_boundary
          }
      }
    }
  }
}

test "chosen pins hold the shape with none to spare, or else nothing would" {
  var rng = random.new(6), helped = 0, hopeless = 0
  for _ in 0..1_500 {
    corners = model.random_polygon(edit rng)
    fixed = model.random_touches(edit rng, corners, 3)
    candidates = model.random_touches(edit rng, corners, 12)
    shape = Shape(corners.map(point_of))
    match pins.choose(shape, fixed.map(contact_of), candidates.map(contact_of)) {
      :escapes(motion) => {
        expect_escape(corners, fixed + candidates, motion)
        hopeless += 1
      }
      :held(chosen, forces) => {
        all = fixed + chosen.map(at => candidates[at])
        expect chosen.is_sorted() and chosen.size <= 6
        expect model.holds(corners, all)
        expect_balance(corners, all, forces)
        for at in fixed.size..all.size {
          expect not model.holds(corners, all[..at] + all[at + 1..])
        }

        if not chosen.is_empty() { helped += 1 }
      }
    }
  }

  expect helped > 300 and hopeless > 300
}

fn larger(a: Fraction, b: Fraction) -> Fraction {
  if a.compare(b) < 0 { b } else { a }
}

// Works out the motion's speed and presses, just as README.md defines them.
fn expect_slip(corners: [Pair], touches: [Touch], margin: Fraction, motion: Motion) {
  var speed = Fraction(0), greatest = Fraction(0)
  for corner in corners {
    (x, y) = velocity_as_printed("{motion}", point_of(corner))
    speed = larger(speed, larger(magnitude(x), magnitude(y)))
  }

  for touch in touches {
    (x, y) = motion.velocity_at(point_of(touch.at))
    inward = model.inward(corners, touch)
    size = max(inward.0.abs(), inward.1.abs())
    (out_x, out_y) = (Fraction(-inward.0, size), Fraction(-inward.1, size))
    drag = magnitude(x.mul(out_y).sub(y.mul(out_x))).mul(Fraction(touch.quarters, 4))
    greatest = larger(greatest, x.mul(out_x).add(y.mul(out_y)).add(drag))
  }

  expect greatest.sign() > 0 and greatest.compare(margin.mul(speed)) <= 0
}

fn least_loose_margin(corners: [Pair], touches: [Touch]) -> Fraction {
  (above, below) = model.least_loose_margin(corners, touches)
  Fraction(above, below)
}

fn holds_by(corners: [Pair], touches: [Touch], margin: Fraction) -> Bool {
  margin.compare(least_loose_margin(corners, touches)) < 0
}

// Margins on both sides of the one where a hold is lost, and that one itself.
fn margins_around(least: Fraction) -> List<Fraction> {
  just_under = least.mul(Fraction(999_999_999, 1_000_000_000))
  [Fraction(0), Fraction(1, 100), least.mul(Fraction(1, 2)), just_under, least, Fraction(7)]
}

fn random_corners(edit rng: random.Rng) -> List<Pair> {
  if rng.below(10) == 0 {
    model.winding_polygon(edit rng, 12)
  } else {
    model.random_polygon(edit rng)
  }
}

test "a shape is held by just the margins that the model says, and a loose motion slips" {
  var rng = random.new(12), held = 0
  for _ in 0..600 {
    corners = random_corners(edit rng)
    touches = model.random_touches(edit rng, corners, 9)
    (shape, contacts) = (Shape(corners.map(point_of)), touches.map(contact_of))
    least = least_loose_margin(corners, touches)
    for margin in margins_around(least) {
      match pins.check_with_margin(shape, contacts, margin) {
        :escapes(motion) => {
          expect least.sign() == 0
          expect_escape(corners, touches, motion)
        }
        :loose(motion) => {
          expect least.sign() > 0 and margin.compare(least) >= 0
          expect_slip(corners, touches, margin, motion)
        }
        :held(forces) => {
          expect margin.compare(least) < 0
          expect pins.check(shape, contacts) is :held(plain) and "{forces}" == "{plain}"
        }
      }
    }

    if least.sign() > 0 { held += 1 }
  }

  expect 150 < held < 450
}

test "chosen pins hold by the margin with none to spare, or else nothing would" {
  var rng = random.new(13), loose = 0, most_picks = 0
  for _ in 0..250 {
    corners = random_corners(edit rng)
    fixed = model.random_touches(edit rng, corners, 3)
    offered = model.random_touches(edit rng, corners, 14)
    shape = Shape(corners.map(point_of))
    (contacts, candidates) = (fixed.map(contact_of), offered.map(contact_of))
    least = least_loose_margin(corners, fixed + offered)
    for margin in margins_around(least) {
      match pins.choose_with_margin(shape, contacts, candidates, margin) {
        :escapes(motion) => expect_escape(corners, fixed + offered, motion)
        :loose(motion) => {
          expect least.sign() > 0
          expect_slip(corners, fixed + offered, margin, motion)
          loose += 1
        }
        :held(chosen, forces) => {
          all = fixed + chosen.map(at => offered[at])
          expect chosen.is_sorted() and holds_by(corners, all, margin)
          expect_balance(corners, all, forces)
          for at in fixed.size..all.size {
            expect not holds_by(corners, all[..at] + all[at + 1..], margin)
          }

          if margin.sign() == 0 {
            expect pins.choose(shape, contacts, candidates) is :held(plain, _) and chosen == plain
          }

          most_picks = max(most_picks, chosen.size)
        }
      }
    }
  }

  expect loose > 200 and most_picks > 6
}
