// Why the picks bear every load, and none is spare.

part of load_choice

internal spec fn suffice(supports: [Support], loads: [Resultant], allowances: [Allowance]) -> Bool {
  margins.are_firm(supporting.pins_in(supports), allowances)
    and every load in loads { meaning.bears(supporting.bearers_of(supports), load.load) }
}

spec fn are_enough(
  fixed: [Support],
  candidates: [Support],
  chosen: [Size],
  loads: [Resultant],
  allowances: [Allowance],
) -> Bool {
  picks.are_picks(chosen, candidates.size)
    and suffice(picks.joined(fixed, candidates, chosen), loads, allowances)
}

// Whether the picks aren't enough without any one of the first `count`.
spec fn are_needed(
  fixed: [Support],
  candidates: [Support],
  chosen: [Size],
  loads: [Resultant],
  allowances: [Allowance],
  count: Int,
) -> Bool {
  count <= chosen.size and every position in 0..count {
    not are_enough(fixed, candidates, chosen.without(position), loads, allowances)
  }
}

// The same, for the picks at these positions.
spec fn are_each_needed(
  fixed: [Support],
  candidates: [Support],
  chosen: [Size],
  loads: [Resultant],
  allowances: [Allowance],
  positions: Set<Size>,
) -> Bool {
  every position in 0..chosen.size {
    not (positions.has(position)
      and are_enough(fixed, candidates, chosen.without(position), loads, allowances))
  }
}

internal spec fn are_just_enough(
  fixed: [Support],
  candidates: [Support],
  chosen: [Size],
  loads: [Resultant],
  allowances: [Allowance],
) -> Bool {
  are_enough(fixed, candidates, chosen, loads, allowances)
    and are_needed(fixed, candidates, chosen, loads, allowances, chosen.size)
}

internal spec fn are_borne(supports: [Support], loads: [Resultant], balances: [Balance]) -> Bool {
  balances.size == loads.size and every at, balance in balances {
    meaning.is_least(supporting.bearers_of(supports), loads[at].load, balance.value())
      and balance.usage.top() <= balance.usage.bottom()
  }
}

proof fn pins_of_picks(fixed: [Support], candidates: [Support], chosen: [Size]) {
  require picks.are_positions(chosen, candidates.size)
  claim supporting.pins_in(picks.joined(fixed, candidates, chosen))
    == picks.joined(supporting.pins_in(fixed), supporting.pins_in(candidates), chosen)
}

proof fn one_pick_fewer(fixed: [Support], candidates: [Support], chosen: [Size], position: Int) {
  require picks.are_positions(chosen, candidates.size), 0 <= position < chosen.size
  claim picks.joined(fixed, candidates, chosen).without(fixed.size + position)
    == picks.joined(fixed, candidates, chosen.without(position))
}

proof fn all_are_picked(fixed: [Support], candidates: [Support], chosen: [Size]) {
  require picks.are_picks(chosen, candidates.size),
    every at in 0..candidates.size { chosen.has(at) }
  claim picks.joined(fixed, candidates, chosen) == fixed + candidates

  picks_count_up(chosen, candidates.size, candidates.size)
}

proof fn picks_count_up(chosen: [Size], count: Int, done: Int) {
  require picks.are_picks(chosen, count),
    (every at in 0..count { chosen.has(at) }),
    0 <= done <= count
  claim done <= chosen.size and every at in 0..done { chosen[at] == at }

  if done > 0 { picks_count_up(chosen, count, done - 1) }
}

proof fn more_are_enough(
  fixed: [Support],
  candidates: [Support],
  fewer: [Size],
  more: [Size],
  loads: [Resultant],
  allowances: [Allowance],
) {
  require picks.are_picks(more, candidates.size), every at in fewer { more.has(at) }
  require are_enough(fixed, candidates, fewer, loads, allowances)
  claim are_enough(fixed, candidates, more, loads, allowances)

  pins_of_picks(fixed, candidates, fewer)
  pins_of_picks(fixed, candidates, more)
  slip.more_stay_firm(
    supporting.pins_in(fixed),
    supporting.pins_in(candidates),
    fewer,
    more,
    allowances,
  )
  before = supporting.bearers_of(picks.joined(fixed, candidates, fewer))
  after = supporting.bearers_of(picks.joined(fixed, candidates, more))
  prove every load in loads { meaning.bears(after, load.load) } by {
    bearing.more_still_bear(before, after, places_of(fixed.size, fewer, more), load.load)
  }
}

// Where the fixed pins and the fewer picks are, among the fixed pins and more picks.
spec fn places_of(fixed: Int, fewer: [Size], more: [Size]) -> [Int] {
  range_list(0, fixed) + fewer.map(pick => fixed + (more.find(pick) else 0))
}

proof fn still_needed(
  fixed: [Support],
  candidates: [Support],
  chosen: [Size],
  loads: [Resultant],
  allowances: [Allowance],
  kept: Int,
) {
  require picks.are_picks(chosen, candidates.size), 0 <= kept < chosen.size
  require are_needed(fixed, candidates, chosen, loads, allowances, kept)
  claim are_needed(fixed, candidates, chosen.without(kept), loads, allowances, kept)

  prove every position in 0..kept {
    not are_enough(fixed, candidates, chosen.without(kept).without(position), loads, allowances)
  } by {
    (fewer, more) = (chosen.without(kept).without(position), chosen.without(position))
    if are_enough(fixed, candidates, fewer, loads, allowances) {
      more_are_enough(fixed, candidates, fewer, more, loads, allowances)
    }
  }
}

// Whether these are the totals of the caller's loads, and the allowances for the caller's margin.
spec fn stand_for(
  resultants: [Resultant],
  allowances: [Allowance],
  shape: Shape,
  loads: [Load],
  margin: Fraction?,
) -> Bool {
  resultants.size == loads.size
    and (every at, load in loads { resultants[at].load == load })
    and if margin is some(given) {
      given.top() >= 0 and margins.are_of(shape, given, allowances)
    } else {
      allowances.is_empty()
    }
}

internal proof fn sufficing_will_do(
  supports: [Support],
  resultants: [Resultant],
  allowances: [Allowance],
  shape: Shape,
  contacts: [RatedContact],
  general: Fraction,
  loads: [Load],
  margin: Fraction?,
) {
  require supporting.stand_for(supports, shape, contacts, general),
    stand_for(resultants, allowances, shape, loads, margin)
  claim supporting.bearers_of(supports) == meaning.bearers(shape, contacts, general)
  claim suffice(supports, resultants, allowances)
    == meaning.will_do(shape, contacts, general, loads, margin)

  if margin is some(given) {
    margins.allowances_stand_for_margin(
      shape,
      meaning.unrated(contacts),
      supporting.pins_in(supports),
      given,
      allowances,
    )
  }
}

internal proof fn picks_stand_for_candidates(
  fixed: [Support],
  offered: [Support],
  chosen: [Size],
  resultants: [Resultant],
  allowances: [Allowance],
  shape: Shape,
  contacts: [RatedContact],
  candidates: [RatedContact],
  general: Fraction,
  loads: [Load],
  margin: Fraction?,
) {
  require supporting.stand_for(fixed, shape, contacts, general),
    supporting.stand_for(offered, shape, candidates, general)
  require stand_for(resultants, allowances, shape, loads, margin),
    are_just_enough(fixed, offered, chosen, resultants, allowances)
  claim supporting.bearers_of(picks.joined(fixed, offered, chosen))
    == meaning.bearers(shape, picks.joined(contacts, candidates, chosen), general)
  claim just_do(shape, contacts, candidates, chosen, general, loads, margin)

  sufficing_will_do(
    picks.joined(fixed, offered, chosen),
    resultants,
    allowances,
    shape,
    picks.joined(contacts, candidates, chosen),
    general,
    loads,
    margin,
  )
  prove every position in 0..chosen.size {
    not meaning.will_do(
      shape,
      picks.joined(contacts, candidates, chosen.without(position)),
      general,
      loads,
      margin,
    )
  } by {
    others = chosen.without(position)
    sufficing_will_do(
      picks.joined(fixed, offered, others),
      resultants,
      allowances,
      shape,
      picks.joined(contacts, candidates, others),
      general,
      loads,
      margin,
    )
  }
}
