// Picks extra pins to bear some loads.

part proofs/load_choice

import big { Integer }
import ./bearing { Attempt, Balance }
import ./contact
import ./cost { Cost }
import ./escape
import ./estimate { Estimate }
import ./fraction { Fraction }
import ./holes
import ./job as jobs { Job }
import ./load { Load, Resultant }
import ./load_spares
import ./margin as margins
import ./meaning
import ./picks
import ./plan { Offer, Prices }
import ./shape { Shape }
import ./slip
import ./support as supporting { RatedContact, Support }
import ./verdict { Motion }

// `borne` has the positions of the chosen candidates, in rising order, and a balance for each load.
// Its forces are for the contacts, followed by the chosen candidates.
//
// The other cases are for the contacts together with all of the candidates that aren't passed over.
// `escapes` and `loose` are as in a MarginChoice, and only come with a margin. `gives_way` and
// `overloaded` have the position of the first load that isn't borne, and then its motion or usage.
pub type LoadChoice =
  | borne(List<Size>, List<Balance>)
  | escapes(Motion)
  | loose(Motion)
  | gives_way(Size, Motion)
  | overloaded(Size, Fraction)

// Turns positions among a job's candidates into the positions that those have in the caller's list.
internal fn LoadChoice.renumbered(take self, listed_at: [Size]) -> LoadChoice {
  proved require if self is :borne(chosen, _) { picks.are_positions(chosen, listed_at.size) }

  match take self {
    :borne(chosen, balances) => :borne(chosen.map(at => listed_at[at]), balances)
    other => other
  }
}

// Starts from the picks that hold by the margin, if there's one.
internal fn pick(job: Job) -> LoadChoice {
  claim result.is_true_of(job)

  allowances = job.allowances else return pick_for_loads(job, [])
  match slip.pick(supporting.pins_of(job.fixed), supporting.pins_of(job.candidates), allowances) {
    :escapes(motion) => :escapes(motion)
    :loose(motion) => :loose(motion)
    :held(chosen, _) => {
      proof job.pins_of_picks(chosen)
      pick_for_loads(job, chosen)
    }
  }
}

// A pass adds picks for each load in turn, since more picks never undo what's borne, and then drops
// those that later ones made spare.
//
// Sharing each load exactly at each of those steps would take minutes on a large jig. So the first
// pass trusts the estimate, and there's only a second if the first doesn't bear every load.
fn pick_for_loads(job: Job, take for_margin: List<Size>) -> LoadChoice {
  proved require job.is_done_by(for_margin, [])
  claim result.is_true_of(job)

  estimate = Estimate(job.fixed, job.candidates)
  var chosen = for_margin

  // A load that nothing bears is left to the exact pass, which ends before any pick is dropped.
  everything = picks.all(job.candidates.size)
  if job.loads.all(load => estimate.overload(everything, load) is none) {
    guessed_pass(job, estimate, edit chosen)
    if job.balances(chosen) is some(balances) { return :borne(chosen, balances) }
  }

  exact_pass(job, estimate, edit chosen)
}

// Skips each load that seems to be borne. None of its picks is spare, but they may not be enough.
fn guessed_pass(job: Job, estimate: Estimate, edit chosen: List<Size>) {
  proved require estimate.count() == job.candidates.size and job.is_done_by(chosen, [])
  claim job.is_done_by(chosen, []) and job.has_no_spare(chosen)

  for load in job.loads {
    if estimate.overload(chosen, load) is none { continue }
    spec before = chosen
    _ = add_picks(job, load, edit chosen)
    proof job.more_still_do(before, chosen, [])
  }

  load_spares.drop_by_guessing(job, estimate, edit chosen)
}

// Shares every load, and stops at the first that all of the candidates together don't bear.
fn exact_pass(job: Job, estimate: Estimate, edit chosen: List<Size>) -> LoadChoice {
  proved require estimate.count() == job.candidates.size and job.is_done_by(chosen, [])
  claim result.is_true_of(job)

  for position, load in job.loads {
    // The picks hold by the margin, and bear the loads so far.
    invariant job.is_done_by(chosen, job.loads[..position])

    spec before = chosen
    attempt = add_picks(job, load, edit chosen)
    proof job.more_still_do(before, chosen, job.loads[..position])
    match attempt {
      :borne(_) => {}
      :overloaded(sharing) => return :overloaded(position, sharing.usage())
      :gives_way(motion) => return :gives_way(
        position,
        bearing.best_driven_escape(job.fixed + job.candidates, load, motion),
      )
    }
  }

  load_spares.drop_exactly(job, estimate, edit chosen)
  balances = job.balances(chosen) else panic("the chosen pins bear every load")
  :borne(chosen, balances)
}

// Adds picks until they bear the load or there are no more, and returns the last attempt.
fn add_picks(job: Job, load: Resultant, edit chosen: List<Size>) -> Attempt {
  proved require picks.are_picks(chosen, job.candidates.size)
  claim picks.are_picks(chosen, job.candidates.size) and every at in old chosen { chosen.has(at) }
  claim result.is_true_of(job.joined(chosen), load)
  claim result is :borne(_) or job.joined(chosen) == job.fixed + job.candidates

  var unpicked = picks.all_but(chosen, job.candidates.size)
  loop {
    decreases unpicked.size
    invariant picks.are_picks(chosen, job.candidates.size)
      and picks.are_positions(unpicked, job.candidates.size)

    // Each candidate is in just one of the two lists.
    invariant every at in 0..job.candidates.size { chosen.has(at) != unpicked.has(at) }

    attempt = bearing.attempt(job.supports(chosen), load)
    prices = match attempt {
      :borne(_) => return attempt
      :overloaded(sharing) => sharing.prices
      :gives_way(motion) => Prices.against(motion)
    }

    if unpicked.is_empty() {
      proof all_are_picked(job, chosen)
      return attempt
    }

    offers = job.candidates.map(support => prices.best_offer(support))
    if fall_short(job.fixed.map(support => prices.best_offer(support)) + offers, prices, load) {
      unpicked.clear()
    } else {
      take_best(offers, edit unpicked)
    }

    chosen = picks.all_but(unpicked, job.candidates.size)
  }
}

// Whether all of the pins at full strength would save less than the load calls for. It's then
// quicker to go straight to them all. Each saving is rounded up, since their exact sum can be very
// long.
fn fall_short(offers: [Offer], prices: Prices, load: Resultant) -> Bool {
  var shortfall = Integer.from_int(0), usage = Integer.from_int(0)
  for offer in offers {
    shortfall = shortfall.add(plan.rounded_up(offer.profit.shortfall, offer.force.unit))
    usage = usage.add(plan.rounded_up(offer.profit.usage, offer.force.unit))
  }

  called_for = prices.profit(load.total.scaled.neg(), Cost.zero())
  (
    shortfall.mul(load.total.unit).compare(called_for.shortfall),
    usage.mul(load.total.unit).compare(called_for.usage),
  ) < (0, 0)
}

// Takes the candidate that could make the most profit, or the earliest of those that tie.
//
// A load that needs hundreds would then be shared hundreds of times over, so it takes one for every
// eight picks so far. Larger batches are slower, since they're mostly neighbors that get dropped.
fn take_best(offers: [Offer], edit unpicked: List<Size>) {
  proved require not unpicked.is_empty() and picks.are_positions(unpicked, offers.size)
  claim unpicked.size < (old unpicked).size and every at in unpicked { (old unpicked).has(at) }

  unpicked.sort()
  unpicked.sort_with((a, b) => offers[a].beats(offers[b]))
  unpicked.remove_range(0, ((offers.size - unpicked.size) / 8).clamp(1, unpicked.size))
}

// What an answer says, in terms of the job's supports.
internal spec fn LoadChoice.is_true_of(self, job: Job) -> Bool {
  all = job.fixed + job.candidates
  (pins, bearers) = (supporting.pins_in(all), supporting.bearers_of(all))
  match self {
    :borne(chosen, balances) => job.is_done_by(chosen, job.loads)
      and job.has_no_spare(chosen)
      and jobs.are_borne(job.joined(chosen), job.loads, balances)
    :escapes(motion) => job.allowances is not none and escape.is_best(pins, motion.value())
    :loose(motion) => job.allowances is some(allowances)
      and contact.are_tight(pins)
      and margins.slips(pins, allowances, motion.value())
    :gives_way(position, motion) => position < job.loads.size
      and job.is_met_by(all, job.loads[..position])
      and bearing.is_best_driven(all, job.loads[position], motion.value())
      and not meaning.has_balance(bearers, job.loads[position].load)
    :overloaded(position, usage) => position < job.loads.size
      and job.is_met_by(all, job.loads[..position])
      and meaning.is_least_usage(bearers, job.loads[position].load, usage)
      and usage.top() > usage.bottom()
  }
}

// Whether the chosen candidates will do, and wouldn't if any one of them were left out.
internal spec fn just_do(
  shape: Shape,
  contacts: [RatedContact],
  candidates: [RatedContact],
  chosen: [Size],
  general: Fraction,
  loads: [Load],
  margin: Fraction?,
) -> Bool {
  picks.are_positions(chosen, candidates.size)
    and meaning.will_do(shape, picks.joined(contacts, candidates, chosen), general, loads, margin)
    and every position in 0..chosen.size {
      not meaning.will_do(
        shape,
        picks.joined(contacts, candidates, chosen.without(position)),
        general,
        loads,
        margin,
      )
    }
}
