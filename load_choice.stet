// Picks extra pins to bear some loads.

part proofs/load_choice

import big { Integer }
import ./bearing { Attempt, Balance }
import ./contact
import ./cost { Cost }
import ./escape
import ./estimate { Estimate }
import ./fraction { Fraction }
import ./job as jobs { Job }
import ./load { Load, Resultant }
import ./load_spares
import ./margin as margins
import ./meaning
import ./picks
import ./plan { Offer, Prices }
import ./shape { Shape }
import ./slip
import ./support as supporting { RatedContact, Support }
import ./verdict { Motion }

// `borne` has the positions of the chosen candidates, in rising order, and a balance for each load.
// Its forces are for the contacts, followed by the chosen candidates.
//
// The other cases are for the contacts together with all of the candidates that aren't passed over.
// `escapes` and `loose` are as in a MarginChoice, and only come with a margin. `gives_way` and
// `overloaded` have the position of the first load that isn't borne, and then its motion or usage.
pub type LoadChoice =
  | borne(List<Size>, List<Balance>)
  | escapes(Motion)
  | loose(Motion)
  | gives_way(Size, Motion)
  | overloaded(Size, Fraction)

// Starts from the picks that hold by the margin, if there's one. Then it adds more for each load in
// turn, since more picks never undo what's borne, and drops those that later ones made spare.
//
// Sharing each load exactly at each of those steps would take minutes on a large jig. So it first
// goes through them trusting the estimate, and only goes through them again if the balances for the
// answer show that it was misled.
internal fn pick(job: Job) -> LoadChoice {
  proved require if job.allowances is some(allowances) { margins.let_escapes_slip(allowances) }

  spec all = job.fixed + job.candidates
  claim if result is :escapes(motion) {
    job.allowances is not none and escape.is_best(supporting.pins_in(all), motion.value())
  }

  claim if result is :loose(motion) {
    job.allowances is some(allowances)
      and contact.are_tight(supporting.pins_in(all))
      and margins.slips(supporting.pins_in(all), allowances, motion.value())
  }

  claim if result is :gives_way(position, motion) {
    position < job.loads.size
      and job.is_met_by(all, job.loads[..position])
      and bearing.is_best_driven(all, job.loads[position], motion.value())
      and not meaning.has_balance(supporting.bearers_of(all), job.loads[position].load)
  }

  claim if result is :overloaded(position, usage) {
    position < job.loads.size
      and job.is_met_by(all, job.loads[..position])
      and meaning.is_least_usage(supporting.bearers_of(all), job.loads[position].load, usage)
      and usage.top() > usage.bottom()
  }

  claim if result is :borne(positions, balances) {
    job.is_done_by(positions, job.loads)
      and job.has_no_spare(positions)
      and jobs.are_borne(job.joined(positions), job.loads, balances)
  }

  var chosen = List<Size>()
  if job.allowances is some(allowances) {
    chosen = match slip.pick(
      supporting.pins_of(job.fixed),
      supporting.pins_of(job.candidates),
      allowances,
    ) {
      :escapes(motion) => return :escapes(motion)
      :loose(motion) => return :loose(motion)
      :held(positions, _) => positions
    }
  }

  proof job.pins_of_picks(chosen)

  // A load that nothing bears is left to the exact steps, which end before any pick is dropped.
  estimate = Estimate(job.fixed, job.candidates)
  everything = picks.all(job.candidates.size)
  if job.loads.all(load => estimate.overload(everything, load) is none) {
    add_likely_picks(job, estimate, edit chosen)
    load_spares.drop_by_guessing(job, estimate, edit chosen)
    if job.balances(chosen) is some(balances) { return :borne(chosen, balances) }
  }

  for position, load in job.loads {
    // The picks hold by the margin, and bear the loads so far.
    invariant job.is_done_by(chosen, job.loads[..position])

    spec before = chosen
    attempt = add_picks(job, load, edit chosen)
    proof job.more_still_do(before, chosen, job.loads[..position])
    match attempt {
      :borne(_) => {}
      :overloaded(sharing) => return :overloaded(position, sharing.usage())
      :gives_way(motion) => return :gives_way(
        position,
        bearing.best_driven_escape(job.fixed + job.candidates, load, motion),
      )
    }
  }

  load_spares.drop_exactly(job, estimate, edit chosen)
  balances = job.balances(chosen) else panic("the chosen pins bear every load")
  :borne(chosen, balances)
}

// Adds picks for each load that doesn't seem to be borne yet.
fn add_likely_picks(job: Job, estimate: Estimate, edit chosen: List<Size>) {
  proved require estimate.count() == job.candidates.size
  proved require job.is_done_by(chosen, [])
  claim job.is_done_by(chosen, [])

  for load in job.loads {
    if estimate.overload(chosen, load) is none { continue }
    spec before = chosen
    _ = add_picks(job, load, edit chosen)
    proof job.more_still_do(before, chosen, [])
  }
}

// Adds picks until they bear the load or there are no more, and returns the last attempt.
fn add_picks(job: Job, load: Resultant, edit chosen: List<Size>) -> Attempt {
  proved require picks.are_picks(chosen, job.candidates.size)
  claim picks.are_picks(chosen, job.candidates.size) and every at in old chosen { chosen.has(at) }
  claim result.is_true_of(job.joined(chosen), load)
  claim result is :borne(_) or job.joined(chosen) == job.fixed + job.candidates

  var unpicked = picks.all_but(chosen, job.candidates.size)
  loop {
    decreases unpicked.size
    invariant picks.are_picks(chosen, job.candidates.size)
      and picks.are_positions(unpicked, job.candidates.size)

    // Each candidate is in just one of the two lists.
    invariant every at in 0..job.candidates.size { chosen.has(at) != unpicked.has(at) }

    attempt = bearing.attempt(job.supports(chosen), load)
    prices = match attempt {
      :borne(_) => return attempt
      :overloaded(sharing) => sharing.prices
      :gives_way(motion) => Prices.against(motion)
    }

    if unpicked.is_empty() {
      proof all_are_picked(job, chosen)
      return attempt
    }

    offers = job.candidates.map(support => prices.best_offer(support))
    if fall_short(job.fixed.map(support => prices.best_offer(support)) + offers, prices, load) {
      unpicked.clear()
    } else {
      take_best(offers, edit unpicked)
    }

    chosen = picks.all_but(unpicked, job.candidates.size)
  }
}

// Whether all of the pins at full strength would save less than the load calls for. It's then
// quicker to go straight to them all. Each saving is rounded up, since their exact sum can be very
// long.
fn fall_short(offers: [Offer], prices: Prices, load: Resultant) -> Bool {
  var shortfall = Integer.from_int(0), usage = Integer.from_int(0)
  for offer in offers {
    shortfall = shortfall.add(plan.rounded_up(offer.profit.shortfall, offer.force.unit))
    usage = usage.add(plan.rounded_up(offer.profit.usage, offer.force.unit))
  }

  called_for = prices.profit(load.total.scaled.neg(), Cost.zero())
  (
    shortfall.mul(load.total.unit).compare(called_for.shortfall),
    usage.mul(load.total.unit).compare(called_for.usage),
  ) < (0, 0)
}

// Takes the candidate that could make the most profit, or the earliest of those that tie.
//
// A load that needs hundreds would then be shared hundreds of times over, so it takes one for every
// eight picks so far. Larger batches are slower, since they're mostly neighbors that get dropped.
fn take_best(offers: [Offer], edit unpicked: List<Size>) {
  proved require not unpicked.is_empty() and picks.are_positions(unpicked, offers.size)
  claim unpicked.size < (old unpicked).size and every at in unpicked { (old unpicked).has(at) }

  unpicked.sort()
  unpicked.sort_with((a, b) => offers[a].beats(offers[b]))
  unpicked.remove_range(0, ((offers.size - unpicked.size) / 8).clamp(1, unpicked.size))
}

// Whether the chosen candidates will do, and wouldn't if any one of them were left out.
internal spec fn just_do(
  shape: Shape,
  contacts: [RatedContact],
  candidates: [RatedContact],
  chosen: [Size],
  general: Fraction,
  loads: [Load],
  margin: Fraction?,
) -> Bool {
  picks.are_positions(chosen, candidates.size)
    and meaning.will_do(shape, picks.joined(contacts, candidates, chosen), general, loads, margin)
    and every position in 0..chosen.size {
      not meaning.will_do(
        shape,
        picks.joined(contacts, candidates, chosen.without(position)),
        general,
        loads,
        margin,
      )
    }
}
