// Picks extra pins to bear some loads.

part proofs/load_choice

import big { Integer }
import ./bearing { Attempt, Balance }
import ./contact
import ./cost { Cost }
import ./escape
import ./estimate { Estimate }
import ./fraction { Fraction }
import ./load { Load, Resultant }
import ./margin as margins { Allowance }
import ./meaning
import ./need
import ./picks
import ./plan { Offer, Prices }
import ./shape { Shape }
import ./slip
import ./support as supporting { RatedContact, Support }
import ./verdict { Motion }

// `borne` has the positions of the chosen candidates, in rising order, and a balance for each load.
// Its forces are for the contacts, followed by the chosen candidates.
//
// The other cases are for the contacts together with all of the candidates that aren't passed over.
// `escapes` and `loose` are as in a MarginChoice, and only come with a margin. `gives_way` and
// `overloaded` have the position of the first load that isn't borne, and then its motion or usage.
pub type LoadChoice =
  | borne(List<Size>, List<Balance>)
  | escapes(Motion)
  | loose(Motion)
  | gives_way(Size, Motion)
  | overloaded(Size, Fraction)

// Starts from the picks that hold by the margin, if there's one. Then it adds more for each load in
// turn, since more picks never undo what's borne, and drops those that later ones made spare.
//
// Sharing each load exactly at each of those steps would take minutes on a large jig. So it first
// goes through them trusting the estimate, and only goes through them again if the balances for the
// answer show that it was misled.
internal fn pick(
  fixed: [Support],
  candidates: [Support],
  loads: [Resultant],
  allowances: [Allowance],
) -> LoadChoice {
  proved require allowances.is_empty() or margins.let_escapes_slip(allowances)

  spec all = fixed + candidates
  claim if result is :escapes(motion) {
    not allowances.is_empty() and escape.is_best(supporting.pins_in(all), motion.value())
  }

  claim if result is :loose(motion) {
    contact.are_tight(supporting.pins_in(all))
      and margins.slips(supporting.pins_in(all), allowances, motion.value())
  }

  claim if result is :gives_way(position, motion) {
    position < loads.size
      and suffice(all, loads[..position], allowances)
      and bearing.is_best_driven(all, loads[position], motion.value())
      and not meaning.has_balance(supporting.bearers_of(all), loads[position].load)
  }

  claim if result is :overloaded(position, usage) {
    position < loads.size
      and suffice(all, loads[..position], allowances)
      and meaning.is_least_usage(supporting.bearers_of(all), loads[position].load, usage)
      and usage.top() > usage.bottom()
  }

  claim if result is :borne(positions, balances) {
    are_just_enough(fixed, candidates, positions, loads, allowances)
      and are_borne(picks.joined(fixed, candidates, positions), loads, balances)
  }

  var chosen = List<Size>()
  if not allowances.is_empty() {
    chosen = match slip.pick(
      supporting.pins_of(fixed),
      supporting.pins_of(candidates),
      allowances,
    ) {
      :escapes(motion) => return :escapes(motion)
      :loose(motion) => return :loose(motion)
      :held(positions, _) => positions
    }
  }

  proof pins_of_picks(fixed, candidates, chosen)

  // A load that nothing bears is left to the exact steps, which end before any pick is dropped.
  estimate = Estimate(fixed, candidates)
  everything = picks.all(candidates.size)
  if loads.all(load => estimate.overload(everything, load) is none) {
    add_likely_picks(fixed, candidates, loads, allowances, estimate, edit chosen)
    drop_spares(fixed, candidates, loads, allowances, estimate, :trusted, edit chosen)
    if balances_of(picks.with_chosen(fixed, candidates, chosen), loads) is some(balances) {
      return :borne(chosen, balances)
    }
  }

  for position, load in loads {
    // The picks hold by the margin, and bear the loads so far.
    invariant are_enough(fixed, candidates, chosen, loads[..position], allowances)

    spec before = chosen
    attempt = add_picks(fixed, candidates, load, edit chosen)
    proof more_are_enough(fixed, candidates, before, chosen, loads[..position], allowances)
    match attempt {
      :borne(_) => {}
      :overloaded(sharing) => return :overloaded(position, sharing.usage())
      :gives_way(motion) =>
        return :gives_way(position, bearing.best_driven_escape(fixed + candidates, load, motion))
    }
  }

  drop_spares(fixed, candidates, loads, allowances, estimate, :checked, edit chosen)
  balances = balances_of(picks.with_chosen(fixed, candidates, chosen), loads)
    else panic("the chosen pins bear every load")
  :borne(chosen, balances)
}

// Returns none unless every load is borne.
fn balances_of(supports: [Support], loads: [Resultant]) -> List<Balance>? {
  claim (result is not none)
    == every load in loads { meaning.bears(supporting.bearers_of(supports), load.load) }
  claim if result is some(balances) { are_borne(supports, loads, balances) }

  var balances = List<Balance>()
  for load in loads {
    :borne(balance) = bearing.judge(supports, load) else return none
    balances.push(balance)
  }

  balances
}

// Adds picks for each load that doesn't seem to be borne yet.
fn add_likely_picks(
  fixed: [Support],
  candidates: [Support],
  loads: [Resultant],
  allowances: [Allowance],
  estimate: Estimate,
  edit chosen: List<Size>,
) {
  proved require estimate.count() == candidates.size
  proved require are_enough(fixed, candidates, chosen, [], allowances)
  claim are_enough(fixed, candidates, chosen, [], allowances)

  for load in loads {
    if estimate.overload(chosen, load) is none { continue }
    spec before = chosen
    _ = add_picks(fixed, candidates, load, edit chosen)
    proof more_are_enough(fixed, candidates, before, chosen, [], allowances)
  }
}

// Adds picks until they bear the load or there are no more, and returns the last attempt.
fn add_picks(
  fixed: [Support],
  candidates: [Support],
  load: Resultant,
  edit chosen: List<Size>,
) -> Attempt {
  proved require picks.are_picks(chosen, candidates.size)
  claim picks.are_picks(chosen, candidates.size) and every at in old chosen { chosen.has(at) }
  claim result.is_true_of(picks.joined(fixed, candidates, chosen), load)
  claim result is :borne(_) or picks.joined(fixed, candidates, chosen) == fixed + candidates

  var unpicked = picks.all_but(chosen, candidates.size)
  loop {
    decreases unpicked.size
    invariant picks.are_picks(chosen, candidates.size)
      and picks.are_positions(unpicked, candidates.size)

    // Each candidate is in just one of the two lists.
    invariant every at in 0..candidates.size { chosen.has(at) != unpicked.has(at) }

    attempt = bearing.attempt(picks.with_chosen(fixed, candidates, chosen), load)
    prices = match attempt {
      :borne(_) => return attempt
      :overloaded(sharing) => sharing.prices
      :gives_way(motion) => Prices.against(motion)
    }

    if unpicked.is_empty() {
      proof all_are_picked(fixed, candidates, chosen)
      return attempt
    }

    offers = candidates.map(support => prices.best_offer(support))
    if fall_short(fixed.map(support => prices.best_offer(support)) + offers, prices, load) {
      unpicked.clear()
    } else {
      take_best(offers, edit unpicked)
    }

    chosen = picks.all_but(unpicked, candidates.size)
  }
}

// Whether all of the pins at full strength would save less than the load calls for. It's then
// quicker to go straight to them all. Each saving is rounded up, since their exact sum can be very
// long.
fn fall_short(offers: [Offer], prices: Prices, load: Resultant) -> Bool {
  var shortfall = Integer.from_int(0), usage = Integer.from_int(0)
  for offer in offers {
    shortfall = shortfall.add(plan.rounded_up(offer.profit.shortfall, offer.force.unit))
    usage = usage.add(plan.rounded_up(offer.profit.usage, offer.force.unit))
  }

  called_for = prices.profit(load.total.scaled.neg(), Cost.zero())
  (
    shortfall.mul(load.total.unit).compare(called_for.shortfall),
    usage.mul(load.total.unit).compare(called_for.usage),
  ) < (0, 0)
}

// Takes the candidate that could make the most profit, or the earliest of those that tie.
//
// A load that needs hundreds would then be shared hundreds of times over, so it takes one for every
// eight picks so far. Larger batches are slower, since they're mostly neighbors that get dropped.
fn take_best(offers: [Offer], edit unpicked: List<Size>) {
  proved require not unpicked.is_empty() and picks.are_positions(unpicked, offers.size)
  claim unpicked.size < (old unpicked).size and every at in unpicked { (old unpicked).has(at) }

  unpicked.sort()
  unpicked.sort_with((a, b) => offers[a].beats(offers[b]))
  unpicked.remove_range(0, ((offers.size - unpicked.size) / 8).clamp(1, unpicked.size))
}

// Whether a load that seems to be borne is taken to be. A pick is never kept on a guess alone.
type Guesses = trusted | checked

// A pick that's needed is still needed once others have gone, so each is only tried once.
fn drop_spares(
  fixed: [Support],
  candidates: [Support],
  loads: [Resultant],
  allowances: [Allowance],
  estimate: Estimate,
  guesses: Guesses,
  edit chosen: List<Size>,
) {
  spec assured = if guesses == :checked { loads } else { [] }

  proved require estimate.count() == candidates.size
  proved require are_enough(fixed, candidates, chosen, assured, allowances)
  claim are_enough(fixed, candidates, chosen, assured, allowances)
  claim are_needed(fixed, candidates, chosen, loads, allowances, chosen.size)

  // `needed` has positions in `chosen` that an earlier pick's trial showed to be needed too.
  var kept = 0, needed = Set<Size>()
  while kept < chosen.size {
    decreases chosen.size - kept
    invariant are_each_needed(fixed, candidates, chosen, loads, allowances, needed)

    // The picks aren't enough without any one of those that have been kept so far.
    invariant are_needed(fixed, candidates, chosen, loads, allowances, kept)

    if not needed.has(kept)
        and is_spare(
          fixed,
          candidates,
          chosen,
          kept,
          loads,
          allowances,
          estimate,
          guesses,
          edit needed,
        ) {
      proof still_needed(fixed, candidates, chosen, loads, allowances, kept)
      _ = chosen.remove(kept)
      needed.clear()
    } else {
      kept += 1
    }
  }
}

// Tries leaving out the pick at this position. If that seems to overload the others, the motion by
// which it does may show that it's needed, along with later picks, whose positions are noted.
fn is_spare(
  fixed: [Support],
  candidates: [Support],
  chosen: [Size],
  position: Size,
  loads: [Resultant],
  allowances: [Allowance],
  estimate: Estimate,
  guesses: Guesses,
  edit needed: Set<Size>,
) -> Bool {
  spec assured = if guesses == :checked { loads } else { [] }

  proved require estimate.count() == candidates.size
  proved require picks.are_picks(chosen, candidates.size) and position < chosen.size
  proved require are_each_needed(fixed, candidates, chosen, loads, allowances, needed)
  claim are_each_needed(fixed, candidates, chosen, loads, allowances, needed)
  claim if result {
    are_enough(fixed, candidates, chosen.without(position), assured, allowances)
  } else {
    not are_enough(fixed, candidates, chosen.without(position), loads, allowances)
  }

  var others = copy chosen, doubtful = List<Resultant>()
  _ = others.remove(position)
  for load in loads {
    invariant every other in doubtful { loads.has(other) }

    motion = estimate.overload(others, load) else continue
    shown = need.shown_by(motion, picks.with_chosen(fixed, candidates, chosen), load)
    for at in position..chosen.size {
      proof one_pick_fewer(fixed, candidates, chosen, at)
      if shown[fixed.size + at] { needed.add(at) }
    }

    if needed.has(position) { return false }
    doubtful.push(load)
  }

  to_share = if guesses == :checked { loads } else { doubtful[..] }
  will_do(picks.with_chosen(fixed, candidates, others), to_share, allowances)
}

fn will_do(supports: [Support], loads: [Resultant], allowances: [Allowance]) -> Bool {
  claim result == suffice(supports, loads, allowances)

  slip.slip_from(supporting.pins_of(supports), allowances) is none
    and loads.all(load => bearing.attempt(supports, load) is :borne(_))
}

// Whether the chosen candidates will do, and wouldn't if any one of them were left out.
internal spec fn just_do(
  shape: Shape,
  contacts: [RatedContact],
  candidates: [RatedContact],
  chosen: [Size],
  general: Fraction,
  loads: [Load],
  margin: Fraction?,
) -> Bool {
  picks.are_positions(chosen, candidates.size)
    and meaning.will_do(shape, picks.joined(contacts, candidates, chosen), general, loads, margin)
    and every position in 0..chosen.size {
      not meaning.will_do(
        shape,
        picks.joined(contacts, candidates, chosen.without(position)),
        general,
        loads,
        margin,
      )
    }
}
