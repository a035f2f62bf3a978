// Decides whether contacts around a flat shape stop every small slide and turn, and whether they
// bear its loads.

pub module

import ./bearing
import ./choice
import ./contact
import ./escape
import ./fraction
import ./holes
import ./job { Job }
import ./load as loading { Resultant }
import ./load_choice
import ./margin as margins
import ./meaning
import ./picks
import ./point
import ./shape
import ./slip
import ./snapping
import ./support
import ./verdict

pub type Fraction = fraction.Fraction
pub type Point = point.Point
pub type Shape = shape.Shape
pub type BadShape = shape.BadShape
pub type Contact = contact.Contact
pub type BadContact = contact.BadContact
pub type Role = contact.Role
pub type Fault = contact.Fault
pub type Verdict = verdict.Verdict
pub type Motion = verdict.Motion
pub type Force = verdict.Force
pub type Choice = choice.Choice
pub type BadMargin = margins.BadMargin
pub type MarginVerdict = margins.MarginVerdict
pub type MarginChoice = margins.MarginChoice
pub type Push = loading.Push
pub type Load = loading.Load
pub type RatedContact = support.RatedContact
pub type BadStrength = support.BadStrength
pub type Balance = bearing.Balance
pub type LoadVerdict = bearing.LoadVerdict
pub type LoadChoice = load_choice.LoadChoice
pub type BadTolerance = snapping.BadTolerance
pub type BadSnap = snapping.BadSnap
pub type SnapFault = snapping.SnapFault

// Decides whether the contacts stop every small slide and turn. It returns a motion that escapes
// them, or else a force for each contact, such that all of the forces balance. The motion is a
// plain slide if one escapes, or else moves away from every contact if any escape does.
pub fn check(shape: Shape, contacts: [Contact]) -> Verdict fails BadContact {
  claim terminates
  claim never panics except [fraction.divide_exactly, "deep recursion"]
  claim succeeds == meaning.are_accepted(shape, contacts)
  claim if fails BadContact(refusal) { meaning.names_first_bad(refusal, :contact, shape, contacts) }
  claim if succeeds and result is :escapes(motion) {
    meaning.is_best_escape(shape, contacts, motion.value())
  }

  claim if succeeds and result is :held(forces) {
    meaning.holds(shape, contacts)
      and verdict.are_exerted_and_balanced(shape, contacts, forces)
      and verdict.are_scaled(forces)
  }

  pins = contact.place(shape, contacts, :contact)
  proof contact.pins_stand_for_contacts(shape, contacts, pins)
  proof escape.best_stands_for_contacts(shape, contacts, pins)
  verdict.judge(pins)
}

// Picks candidates that hold the shape together with the contacts, or shows that even all of them
// wouldn't. None of the picks is spare, so there are at most six, and none if the contacts already
// hold the shape. A different set of candidates may be smaller.
pub fn choose(shape: Shape, contacts: [Contact], candidates: [Contact]) -> Choice fails BadContact {
  claim terminates
  claim never panics except [fraction.divide_exactly, "deep recursion"]
  claim succeeds
    == (meaning.are_accepted(shape, contacts) and meaning.are_accepted(shape, candidates))
  claim if fails BadContact(refusal) {
    if meaning.are_accepted(shape, contacts) {
      meaning.names_first_bad(refusal, :candidate, shape, candidates)
    } else {
      meaning.names_first_bad(refusal, :contact, shape, contacts)
    }
  }

  claim if succeeds and result is :escapes(motion) {
    meaning.is_best_escape(shape, contacts + candidates, motion.value())
  }

  claim if succeeds and result is :held(chosen, forces) {
    choice.just_holds(shape, contacts, candidates, chosen)
      and picks.are_rising(chosen)
      and verdict.are_exerted_and_balanced(
        shape,
        picks.joined(contacts, candidates, chosen),
        forces,
      )
      and verdict.are_scaled(forces)
  }

  fixed = contact.place(shape, contacts, :contact)
  offered = contact.place(shape, candidates, :candidate)
  proof escape.best_stands_for_contacts(shape, contacts + candidates, fixed + offered)
  answer = choice.pick(fixed, offered)
  if answer is :held(chosen, _) {
    proof choice.picks_stand_for_candidates(shape, contacts, fixed, candidates, offered, chosen)
  }

  answer
}

// The same as `check`, but the shape is only held if no motion slips. A motion slips if it presses
// into no contact by more than `margin` times the speed of the shape's fastest corner. Try 1/100.
pub fn check_with_margin(shape: Shape, contacts: [Contact], margin: Fraction) -> MarginVerdict
    fails BadMargin | BadContact {
  claim terminates
  claim never panics except [fraction.divide_exactly, "deep recursion"]
  claim (fails BadMargin(_)) == (margin.top() < 0)
  claim succeeds == (margin.top() >= 0 and meaning.are_accepted(shape, contacts))
  claim if fails BadContact(refusal) { meaning.names_first_bad(refusal, :contact, shape, contacts) }
  claim if succeeds and result is :escapes(motion) {
    meaning.is_best_escape(shape, contacts, motion.value())
  }

  claim if succeeds and result is :loose(motion) {
    meaning.holds(shape, contacts) and meaning.slips(shape, contacts, margin, motion.value())
  }

  claim if succeeds and result is :held(forces) {
    meaning.holds(shape, contacts)
      and meaning.holds_by(shape, contacts, margin)
      and verdict.are_exerted_and_balanced(shape, contacts, forces)
      and verdict.are_scaled(forces)
  }

  if margin.sign() < 0 { fail BadMargin.negative }
  pins = contact.place(shape, contacts, :contact)
  allowances = margins.allowances(shape, margin)
  proof {
    contact.pins_stand_for_contacts(shape, contacts, pins)
    escape.best_stands_for_contacts(shape, contacts, pins)
    margins.allowances_stand_for_margin(shape, contacts, pins, margin, allowances)
  }

  slip.judge(pins, allowances)
}

// The same as `choose`, but the picks hold the shape by the margin, and wouldn't without any one of
// them. There may be more than six.
pub fn choose_with_margin(
  shape: Shape,
  contacts: [Contact],
  candidates: [Contact],
  margin: Fraction,
) -> MarginChoice fails BadMargin | BadContact {
  claim terminates
  claim never panics except [fraction.divide_exactly, "deep recursion"]
  claim (fails BadMargin(_)) == (margin.top() < 0)
  claim succeeds
    == (margin.top() >= 0
      and meaning.are_accepted(shape, contacts)
      and meaning.are_accepted(shape, candidates))
  claim if fails BadContact(refusal) {
    if meaning.are_accepted(shape, contacts) {
      meaning.names_first_bad(refusal, :candidate, shape, candidates)
    } else {
      meaning.names_first_bad(refusal, :contact, shape, contacts)
    }
  }

  claim if succeeds and result is :escapes(motion) {
    meaning.is_best_escape(shape, contacts + candidates, motion.value())
  }

  claim if succeeds and result is :loose(motion) {
    meaning.holds(shape, contacts + candidates)
      and meaning.slips(shape, contacts + candidates, margin, motion.value())
  }

  claim if succeeds and result is :held(chosen, forces) {
    slip.just_holds_by(shape, contacts, candidates, chosen, margin)
      and picks.are_rising(chosen)
      and meaning.holds(shape, picks.joined(contacts, candidates, chosen))
      and verdict.are_exerted_and_balanced(
        shape,
        picks.joined(contacts, candidates, chosen),
        forces,
      )
      and verdict.are_scaled(forces)
  }

  if margin.sign() < 0 { fail BadMargin.negative }
  fixed = contact.place(shape, contacts, :contact)
  offered = contact.place(shape, candidates, :candidate)
  allowances = margins.allowances(shape, margin)
  proof {
    (all, pins) = (contacts + candidates, fixed + offered)
    contact.pins_stand_for_contacts(shape, all, pins)
    escape.best_stands_for_contacts(shape, all, pins)
    margins.allowances_stand_for_margin(shape, all, pins, margin, allowances)
    margins.escapes_slip(shape, margin, allowances)
  }

  answer = slip.pick(fixed, offered, allowances)
  if answer is :held(chosen, _) {
    proof slip.picks_stand_for_candidates(
      shape, contacts, fixed, candidates, offered, chosen, margin, allowances,
    )
  }

  answer
}

// Decides whether the contacts bear the load. `strength` is for those that have none of their own.
// It returns the balance with the least usage, or else an escape that the load drives.
pub fn check_load(
  shape: Shape,
  contacts: [RatedContact],
  strength: Fraction,
  load: Load,
) -> LoadVerdict fails BadContact | BadStrength {
  spec touches = meaning.unrated(contacts)
  spec bearers = meaning.bearers(shape, contacts, strength)
  claim terminates
  claim never panics except [fraction.divide_exactly, "deep recursion"]
  claim succeeds
    == (meaning.are_accepted(shape, touches) and meaning.are_strong(strength, contacts))
  claim if fails BadContact(refusal) { meaning.names_first_bad(refusal, :contact, shape, touches) }
  claim if fails BadStrength(refusal) {
    meaning.are_accepted(shape, touches)
      and meaning.names_first_weak(refusal, strength, contacts, [])
  }

  claim if succeeds and result is :borne(balance) {
    meaning.is_least(bearers, load, balance.value())
      and balance.usage.top() <= balance.usage.bottom()
  }

  claim if succeeds and result is :overloaded(balance) {
    meaning.is_least(bearers, load, balance.value())
      and balance.usage.top() > balance.usage.bottom()
  }

  claim if succeeds and result is :gives_way(motion) {
    meaning.is_best_driven(shape, touches, load, motion.value())
      and not meaning.has_balance(bearers, load)
  }

  pins = contact.place(shape, support.contacts_of(contacts), :contact)
  supports = support.rate(pins, contacts, strength, :contact)
  resultant = Resultant(load)
  proof support.supports_stand_for_contacts(supports, shape, contacts, strength)
  proof bearing.driven_stands_for_contacts(supports, shape, touches, resultant)
  bearing.judge(supports, resultant)
}

// Picks candidates that, with the contacts, bear each of the loads, which act one at a time. With a
// margin, even one of 0, they also hold the shape by it. None of the picks is spare, though a
// different set of candidates may be smaller. A candidate that's at the same point as a contact or
// an earlier candidate is passed over.
pub fn choose_for_loads(
  shape: Shape,
  contacts: [RatedContact],
  candidates: [RatedContact],
  strength: Fraction,
  loads: [Load],
  margin: Fraction? = none,
) -> LoadChoice fails BadMargin | BadContact | BadStrength {
  spec all = contacts + meaning.not_passed_over(contacts, candidates)
  spec are_placed = meaning.are_accepted(shape, meaning.unrated(contacts))
    and meaning.are_accepted(shape, meaning.unrated(candidates))
  claim terminates
  claim never panics except [fraction.divide_exactly, "deep recursion"]
  claim (fails BadMargin(_)) == (margin is some(given) and given.top() < 0)
  claim succeeds
    == (not (margin is some(given) and given.top() < 0)
      and are_placed
      and meaning.are_strong(strength, contacts)
      and meaning.are_strong(strength, candidates))
  claim if fails BadContact(refusal) {
    if meaning.are_accepted(shape, meaning.unrated(contacts)) {
      meaning.names_first_bad(refusal, :candidate, shape, meaning.unrated(candidates))
    } else {
      meaning.names_first_bad(refusal, :contact, shape, meaning.unrated(contacts))
    }
  }

  claim if fails BadStrength(refusal) {
    are_placed and meaning.names_first_weak(refusal, strength, contacts, candidates)
  }

  claim if succeeds and result is :escapes(motion) {
    margin is not none and meaning.is_best_escape(shape, meaning.unrated(all), motion.value())
  }

  claim if succeeds and result is :loose(motion) {
    margin is some(given)
      and meaning.holds(shape, meaning.unrated(all))
      and meaning.slips(shape, meaning.unrated(all), given, motion.value())
  }

  claim if succeeds and result is :gives_way(position, motion) {
    position < loads.size
      and meaning.will_do(shape, all, strength, loads[..position], margin)
      and meaning.is_best_driven(shape, meaning.unrated(all), loads[position], motion.value())
      and not meaning.has_balance(meaning.bearers(shape, all, strength), loads[position])
  }

  claim if succeeds and result is :overloaded(position, usage) {
    position < loads.size
      and meaning.will_do(shape, all, strength, loads[..position], margin)
      and meaning.is_least_usage(meaning.bearers(shape, all, strength), loads[position], usage)
      and usage.top() > usage.bottom()
  }

  claim if succeeds and result is :borne(chosen, balances) {
    load_choice.just_do(shape, contacts, candidates, chosen, strength, loads, margin)
      and picks.are_rising(chosen)
      and balances.size == loads.size
      and every at, balance in balances {
        meaning.is_least(
          meaning.bearers(shape, picks.joined(contacts, candidates, chosen), strength),
          loads[at],
          balance.value(),
        ) and balance.usage.top() <= balance.usage.bottom()
      }
  }

  claim if succeeds and result is :borne(chosen, _) {
    every pick in chosen { not meaning.is_passed_over(contacts, candidates, pick) }
  }

  // The jig can be built, since each pick has a hole to itself.
  claim if succeeds and result is :borne(chosen, _) {
    every pick in chosen {
      (every rated in contacts { rated.contact.at != candidates[pick].contact.at })
        and every other in chosen {
          other == pick or candidates[other].contact.at != candidates[pick].contact.at
        }
    }
  }

  if margin is some(given) and given.sign() < 0 { fail BadMargin.negative }
  (fixed, offered) = support.place_and_rate(shape, contacts, candidates, strength)
  open = holes.open_positions(contacts, candidates)
  job = Job(shape, fixed, open.map(at => offered[at]), loads, margin)
  answer = load_choice.pick(job)
  proof load_choice.answer_stands_for_call(
    answer, job, open, shape, contacts, candidates, strength, loads, margin,
  )
  answer.renumbered(open)
}

// Moves each measured contact to the nearest point of the outline, by at most the tolerance, so
// that it can be checked or chosen. Of equally near points, it takes the one on the lowest-numbered
// edge. It refuses a contact that would land on a corner. Friction is left for checking to judge.
pub fn snap(shape: Shape, contacts: [Contact], tolerance: Fraction) -> List<Contact>
    fails BadTolerance | BadSnap {
  claim terminates
  claim never panics except [fraction.divide_exactly, "deep recursion"]
  claim (fails BadTolerance(_)) == (tolerance.top() < 0)
  claim succeeds == (tolerance.top() >= 0 and meaning.can_snap(shape, contacts, tolerance))
  claim if fails BadSnap(refusal) {
    meaning.names_first_stray(refusal, shape, contacts, tolerance)
  }

  claim if succeeds {
    result.size == contacts.size
      and every at, moved in result { meaning.is_snapped(shape, contacts[at], moved, tolerance) }
  }

  snapping.snap_all(shape, contacts, tolerance)
}

// The same as `snap`, for contacts that bear loads. Strengths are left for checking to judge too.
pub fn snap_rated(shape: Shape, contacts: [RatedContact], tolerance: Fraction) -> List<RatedContact>
    fails BadTolerance | BadSnap {
  spec touches = meaning.unrated(contacts)
  claim terminates
  claim never panics except [fraction.divide_exactly, "deep recursion"]
  claim (fails BadTolerance(_)) == (tolerance.top() < 0)
  claim succeeds == (tolerance.top() >= 0 and meaning.can_snap(shape, touches, tolerance))
  claim if fails BadSnap(refusal) {
    meaning.names_first_stray(refusal, shape, touches, tolerance)
  }

  claim if succeeds {
    result.size == contacts.size and every at, rated in result {
      meaning.is_snapped(shape, touches[at], rated.contact, tolerance)
        and rated.strength == contacts[at].strength
    }
  }

  moved = snap(shape, support.contacts_of(contacts), tolerance)
  List.filled_by(contacts.size, at => RatedContact { ..contacts[at], contact: moved[at] })
}
