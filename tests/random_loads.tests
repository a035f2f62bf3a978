// Tries loads on random jigs, as a user would. Each answer is compared with the models', and its
// evidence is worked through again in fractions.

import pins { Balance, Fraction, Load, Motion, Push, RatedContact, Shape }
import random { Rng }
import ./helpers/drawn { contact_of, is_in_cone, kind_of, load_of, magnitude, point_of }
import ./helpers/jigs { as_rated, number }
import ./helpers/model { Pair, Pull }
import ./helpers/statics { Least, Rated }

const general = Fraction(5, 2)

// A third of the contacts have a strength of their own. Some have a wide friction cone, which can
// take in two axes.
fn random_rated(edit rng: Rng, corners: [Pair], most: Int) -> List<Rated> {
  var contacts = List<Rated>()
  for touch in model.random_touches(edit rng, corners, most) {
    quarters = touch.quarters * if rng.below(5) == 0 { 6 } else { 1 }
    strength = if rng.below(3) == 0 { Fraction(1 + rng.below(12), 3) } else { general }
    contacts.push(Rated { touch: model.Touch { ..touch, quarters }, strength })
  }

  contacts
}

fn rated_of(rated: Rated) -> RatedContact {
  strength = if rated.strength == general { none } else { some(rated.strength) }
  RatedContact { contact: contact_of(rated.touch), strength }
}

fn expect_least_balance(corners: [Pair], contacts: [Rated], pull: Pull, balance: Balance) {
  load = load_of(pull)
  var x = Fraction(0), y = Fraction(0), torque = load.torque
  for push in load.pushes {
    x = x.add(push.x)
    y = y.add(push.y)
    torque = torque.add(push.at.x().mul(push.y).sub(push.at.y().mul(push.x)))
  }

  expect balance.forces.size == contacts.size
  var usage = Fraction(0), total_effort = Fraction(0)
  for position, force in balance.forces {
    Rated { touch, strength } = contacts[position]
    effort = magnitude(force.x).add(magnitude(force.y))
    expect effort.sign() == 0 or is_in_cone(corners, touch, force.x, force.y, :force)
    at = point_of(touch.at)
    expect force.torque == at.x().mul(force.y).sub(at.y().mul(force.x))
    x = x.add(force.x)
    y = y.add(force.y)
    torque = torque.add(force.torque)
    total_effort = total_effort.add(effort)
    if effort.compare(usage.mul(strength)) > 0 { usage = statics.quotient(effort, strength) }
  }

  expect [x, y, torque].all(total => total.sign() == 0)
  expect balance.usage == usage
  expect statics.least(corners, contacts, pull) == Least { usage, effort: total_effort }
}

fn expect_driven_escape(corners: [Pair], contacts: [Rated], pull: Pull, motion: Motion) {
  touches = contacts.map(rated => rated.touch)
  for touch in touches {
    (x, y) = motion.velocity_at(point_of(touch.at))
    expect is_in_cone(corners, touch, x, y, :velocity)
  }

  load = load_of(pull)
  var work = load.torque.mul(motion.turn)
  for push in load.pushes {
    (x, y) = motion.velocity_at(push.at)
    work = work.add(push.x.mul(x)).add(push.y.mul(y))
  }

  expect work.sign() > 0
  expect kind_of(corners, touches, motion) == model.best_escape(corners, touches, pull)
}

test "verdicts on loads match the model, and their evidence stands up" {
  var rng = random.new(each(20, 21, 22, 23)), borne = 0, overloaded = 0, gave_way = 0
  for _ in 0..250 {
    corners = model.random_polygon(edit rng)
    contacts = random_rated(edit rng, corners, 7)
    pull = model.random_pull(edit rng, corners, contacts.map(rated => rated.touch))
    match pins.check_load(
      Shape(corners.map(point_of)),
      contacts.map(rated_of),
      general,
      load_of(pull),
    ) {
      :borne(balance) => {
        expect_least_balance(corners, contacts, pull, balance)
        expect balance.usage.compare(Fraction(1)) <= 0
        if balance.usage.sign() > 0 { borne += 1 }
      }
      :overloaded(balance) => {
        expect_least_balance(corners, contacts, pull, balance)
        expect balance.usage.compare(Fraction(1)) > 0
        overloaded += 1
      }
      :gives_way(motion) => {
        expect_driven_escape(corners, contacts, pull, motion)
        expect statics.least(corners, contacts, pull) is none
        gave_way += 1
      }
    }
  }

  // Each verdict has to be common for this to be a fair test.
  expect borne > 30 and overloaded > 30 and gave_way > 30
}

test "a load gives way by a slide if it drives one, or else by a clear turn if there's one" {
  var rng = random.new(24), kinds = List<model.Escape>()
  for _ in 0..4_000 {
    corners = model.random_polygon(edit rng)
    contacts = random_rated(edit rng, corners, 5)
    touches = contacts.map(rated => rated.touch)
    pull = model.random_pull(edit rng, corners, touches)
    shape = Shape(corners.map(point_of))
    :gives_way(motion) =
      pins.check_load(shape, contacts.map(rated_of), general, load_of(pull)) else continue
    expect_driven_escape(corners, contacts, pull, motion)
    expect not model.holds(corners, touches)
    kinds.push(kind_of(corners, touches, motion))
  }

  for kind in model.Escape.all { expect kinds.count(other => other == kind) >= 10 }
}

test "adding a contact anywhere in the list never raises the usage" {
  var rng = random.new(25)
  for _ in 0..100 {
    corners = model.random_polygon(edit rng)
    shape = Shape(corners.map(point_of))
    all = random_rated(edit rng, corners, 16)
    load = load_of(model.random_pull(edit rng, corners, all.map(rated => rated.touch)))
    var contacts = List<RatedContact>(), usage: Fraction? = none
    for rated in all {
      contacts.insert(rng.below(contacts.size + 1), rated_of(rated))
      match pins.check_load(shape, contacts, general, load) {
        :gives_way(_) => expect usage is none
        :borne(balance) | :overloaded(balance) => {
          expect balance.usage.compare(usage else balance.usage) <= 0
          usage = balance.usage
        }
      }
    }
  }
}

fn is_borne(corners: [Pair], contacts: [Rated], pull: Pull) -> Bool {
  statics.least(corners, contacts, pull) is some(least) and least.usage.compare(Fraction(1)) <= 0
}

fn holds_by(corners: [Pair], contacts: [Rated], margin: Fraction?) -> Bool {
  given = margin else return true
  (above, below) = model.least_loose_margin(corners, contacts.map(rated => rated.touch))
  given.compare(Fraction(above, below)) < 0
}

fn will_do(corners: [Pair], contacts: [Rated], pulls: [Pull], margin: Fraction?) -> Bool {
  holds_by(corners, contacts, margin) and pulls.all(pull => is_borne(corners, contacts, pull))
}

fn with_open_holes_filled(contacts: [Rated], candidates: [Rated]) -> List<Rated> {
  var filled = copy contacts
  for candidate in candidates {
    if filled.all(rated => rated.touch.at != candidate.touch.at) { filled.push(candidate) }
  }

  filled
}

fn scaled(load: Load, factor: Fraction) -> Load {
  Load {
    pushes: load.pushes.map(push => Push { ..push, x: push.x.mul(factor), y: push.y.mul(factor) }),
    torque: load.torque.mul(factor),
  }
}

// Choosing is guided by guesses in floats. These units make them overflow, so it has to do without.
test "picks are the same in units of force that no float can hold" {
  factor = number(each("1e320", "1e-330"))
  var rng = random.new(27), helped = 0
  for _ in 0..150 {
    corners = model.random_polygon(edit rng)
    touches = model.random_touches(edit rng, corners, 16)
    shape = Shape(corners.map(point_of))
    candidates = as_rated(touches.map(contact_of))
    var loads = List<Load>()
    for _ in 0..3 {
      loads.push(load_of(model.random_pull(edit rng, corners, touches)))
    }

    answer = pins.choose_for_loads(
      shape,
      [],
      candidates,
      general.mul(factor),
      loads.map(load => scaled(load, factor)),
    )
    if pins.choose_for_loads(shape, [], candidates, general, loads) is :borne(chosen, _) {
      expect answer is :borne(same, _) and same == chosen
      if not chosen.is_empty() { helped += 1 }
    } else {
      expect answer is not :borne(_, _)
    }
  }

  expect helped > 20
}

test "chosen pins bear every load with none to spare, or else nothing would" {
  margin = each(none, Fraction(0), Fraction(1, 10))
  var rng = random.new(26), helped = 0, gave_way = 0, overloaded = 0
  for _ in 0..300 {
    corners = model.random_polygon(edit rng)
    (fixed, offered) = (random_rated(edit rng, corners, 2), random_rated(edit rng, corners, 9))
    all = with_open_holes_filled(fixed, offered)
    var pulls = List<Pull>()
    for _ in 0..rng.below(4) {
      pulls.push(model.random_pull(edit rng, corners, all.map(rated => rated.touch)))
    }

    shape = Shape(corners.map(point_of))
    (contacts, candidates) = (fixed.map(rated_of), offered.map(rated_of))
    match pins.choose_for_loads(shape, contacts, candidates, general, pulls.map(load_of), margin) {
      :borne(chosen, balances) => {
        picked = fixed + chosen.map(at => offered[at])
        expect chosen.is_sorted() and Set.of(chosen).size == chosen.size
        for pick in picked[fixed.size..] {
          expect all[fixed.size..].has(pick)
          expect picked.count(other => other.touch.at == pick.touch.at) == 1
        }

        expect will_do(corners, picked, pulls, margin) and balances.size == pulls.size
        for at, pull in pulls { expect_least_balance(corners, picked, pull, balances[at]) }
        for at in fixed.size..picked.size {
          expect not will_do(corners, picked[..at] + picked[at + 1..], pulls, margin)
        }

        if not chosen.is_empty() { helped += 1 }
      }
      :escapes(motion) => {
        expect pins.choose(
          shape,
          contacts.map(rated => rated.contact),
          all[fixed.size..].map(rated => contact_of(rated.touch)),
        ) is :escapes(plain)
          and "{motion}" == "{plain}"
          and margin is not none
      }
      :loose(_) => expect holds_by(corners, all, Fraction(0)) and not holds_by(corners, all, margin)
      :gives_way(position, motion) => {
        expect will_do(corners, all, pulls[..position], margin)
        expect_driven_escape(corners, all, pulls[position], motion)
        gave_way += 1
      }
      :overloaded(position, usage) => {
        expect will_do(corners, all, pulls[..position], margin)
        expect statics.least(corners, all, pulls[position])?.usage == usage
        expect usage.compare(Fraction(1)) > 0
        overloaded += 1
      }
    }
  }

  expect helped > 30 and overloaded > 20
  expect if margin is none { gave_way > 30 } else { gave_way == 0 }
}
