// Tries the package on random polygons and contacts, as a user would call it. Each verdict is
// compared with the model's, and its evidence is worked through again in fractions.

import pins { Contact, Force, Fraction, Motion, Point, Shape }
import random
import ../drawn { contact_of, is_in_cone, point_of, pressing }
import ../model { Pair, Touch }

// Works out a point's velocity from a motion's text alone, as someone who reads it would.
fn velocity_as_printed(text: Str, point: Point) -> (Fraction, Fraction) {
  (words, some(pair)) = text.trim_suffix(")").cut('(') else panic("a motion names two numbers")
  [x, y] = pair.split(',').filter_map(part => Fraction.parse(part.trim()))
    else panic("a motion names two numbers")

  // With y up, a counterclockwise turn lifts a point that's to the right of the center.
  (right, above) = (point.x().sub(x), point.y().sub(y))
  match words {
    "slide along " => (x, y)
    "turn counterclockwise about " => (above.neg(), right)
    "turn clockwise about " => (above, right.neg())
    else => panic("a motion is a slide or a turn")
  }
}

fn expect_escape(corners: [Pair], touches: [Touch], motion: Motion) {
  expect [motion.x, motion.y, motion.turn].any(part => part.sign() != 0)
  for touch in touches {
    (x, y) = motion.velocity_at(point_of(touch.at))
    expect (x, y) == velocity_as_printed("{motion}", point_of(touch.at))
    expect is_in_cone(corners, touch, x, y, :velocity)
  }

  expect kind_of(corners, touches, motion) == model.best_escape(corners, touches)
}

fn kind_of(corners: [Pair], touches: [Touch], motion: Motion) -> model.Escape {
  if motion.turn.sign() == 0 { return :slide }
  is_clear = touches.all(touch => pressing(corners, touch, motion).sign() < 0)
  if is_clear { :clear_turn } else { :grazing_turn }
}

fn expect_balance(corners: [Pair], touches: [Touch], forces: [Force]) {
  expect forces.size == touches.size
  var x = Fraction(0), y = Fraction(0), torque = Fraction(0)
  for position, force in forces {
    at = point_of(touches[position].at)
    expect is_in_cone(corners, touches[position], force.x, force.y, :force)
    expect force.torque == at.x().mul(force.y).sub(at.y().mul(force.x))
    x = x.add(force.x)
    y = y.add(force.y)
    torque = torque.add(force.torque)
  }

  expect [x, y, torque].all(total => total.sign() == 0)
}

// Compares a verdict with the model's, checks its evidence, and returns whether it's held.
fn is_held_as_in_model(corners: [Pair], touches: [Touch]) -> Bool {
  verdict = pins.check(Shape(corners.map(point_of)), touches.map(contact_of))
  expect (verdict is :held(_)) == model.holds(corners, touches)
  match verdict {
    :escapes(motion) => expect_escape(corners, touches, motion)
    :held(forces) => expect_balance(corners, touches, forces)
  }

  verdict is :held(_)
}

test "verdicts match the model, and their evidence stands up" {
  var rng = random.new(3), held = 0
  for _ in 0..3_000 {
    corners = model.random_polygon(edit rng)
    touches = model.random_touches(edit rng, corners, 9)
    if is_held_as_in_model(corners, touches) { held += 1 }
  }

  // Both verdicts have to be common for this to be a fair test.
  expect 750 < held < 2_250
}

test "verdicts match the model on winding outlines of forty corners" {
  var rng = random.new(8), held = 0
  for _ in 0..20 {
    corners = model.winding_polygon(edit rng, 40)
    for _ in 0..15 {
      if is_held_as_in_model(corners, model.random_touches(edit rng, corners, 9)) { held += 1 }
    }
  }

  expect 75 < held < 225
}

test "an escape is a slide if it can be, or else gets clear of every contact if it can" {
  var rng = random.new(11), kinds = List<model.Escape>()
  for _ in 0..4_000 {
    corners = model.random_polygon(edit rng)
    touches = model.random_touches(edit rng, corners, 6)
    :escapes(motion) =
      pins.check(Shape(corners.map(point_of)), touches.map(contact_of)) else continue
    expect_escape(corners, touches, motion)
    kinds.push(kind_of(corners, touches, motion))
  }

  // Each kind has to come up for this to be a fair test.
  for kind in model.Escape.all { expect kinds.count(other => other == kind) >= 10 }
}

test "adding a contact anywhere in the list never frees a held shape" {
  var rng = random.new(4)
  for _ in 0..300 {
    corners = model.random_polygon(edit rng)
    shape = Shape(corners.map(point_of))
    var contacts = List<Contact>(), was_held = false
    for touch in model.random_touches(edit rng, corners, 16) {
      contacts.insert(rng.below(contacts.size + 1), contact_of(touch))
      is_held = pins.check(shape, contacts) is :held(_)
      expect is_held or not was_held
      was_held = is_held
    }
  }
}

fn fault_at(shape: Shape, pair: Pair) -> pins.Fault? {
  _ = pins.check(shape, [Contact { at: point_of(pair) }]) catch refusal { return refusal.fault }
  none
}

test "of all the points on a grid, just those inside an edge are accepted" {
  var rng = random.new(5)
  for _ in 0..40 {
    corners = model.random_polygon(edit rng)
    shape = Shape(corners.map(point_of))
    for x in -13..=13 {
      for y in -13..=13 {
        is_on_boundary = any edge in 0..corners.size {
          model.is_on((x, y), corners[edge], corners[(edge + 1) % corners.size])
        }

        expect fault_at(shape, (x, y))
          == if corners.has((x, y)) {
            :on_corner
          } else if is_on_boundary {
            none
          } else {
            :off_boundary
          }
      }
    }
  }
}

test "chosen pins hold the shape with none to spare, or else nothing would" {
  var rng = random.new(6), helped = 0, hopeless = 0
  for _ in 0..1_500 {
    corners = model.random_polygon(edit rng)
    fixed = model.random_touches(edit rng, corners, 3)
    candidates = model.random_touches(edit rng, corners, 12)
    shape = Shape(corners.map(point_of))
    match pins.choose(shape, fixed.map(contact_of), candidates.map(contact_of)) {
      :escapes(motion) => {
        expect_escape(corners, fixed + candidates, motion)
        hopeless += 1
      }
      :held(chosen, forces) => {
        all = fixed + chosen.map(at => candidates[at])
        expect chosen.is_sorted() and chosen.size <= 6
        expect model.holds(corners, all)
        expect_balance(corners, all, forces)
        for at in fixed.size..all.size {
          expect not model.holds(corners, all[..at] + all[at + 1..])
        }

        if not chosen.is_empty() { helped += 1 }
      }
    }
  }

  expect helped > 300 and hopeless > 300
}
