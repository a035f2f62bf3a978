// Why the picks bear every load, and none is spare.

part of load_choice

proof fn all_are_picked(job: Job, chosen: [Size]) {
  require picks.are_picks(chosen, job.candidates.size),
    every at in 0..job.candidates.size { chosen.has(at) }
  claim job.joined(chosen) == job.fixed + job.candidates

  picks_count_up(chosen, job.candidates.size, job.candidates.size)
}

proof fn picks_count_up(chosen: [Size], count: Int, done: Int) {
  require picks.are_picks(chosen, count),
    (every at in 0..count { chosen.has(at) }),
    0 <= done <= count
  claim done <= chosen.size and every at in 0..done { chosen[at] == at }

  if done > 0 { picks_count_up(chosen, count, done - 1) }
}

// Whether the job has the totals of the caller's loads, and the allowances for the caller's margin.
spec fn stand_for(job: Job, shape: Shape, loads: [Load], margin: Fraction?) -> Bool {
  job.loads.size == loads.size
    and (every at, load in loads { job.loads[at].load == load })
    and if margin is some(given) {
      job.allowances is some(allowances)
        and given.top() >= 0
        and margins.are_of(shape, given, allowances)
    } else {
      job.allowances is none
    }
}

internal proof fn sufficing_will_do(
  job: Job,
  supports: [Support],
  shape: Shape,
  contacts: [RatedContact],
  general: Fraction,
  loads: [Load],
  margin: Fraction?,
) {
  require supporting.stand_for(supports, shape, contacts, general),
    stand_for(job, shape, loads, margin)
  claim supporting.bearers_of(supports) == meaning.bearers(shape, contacts, general)
  claim job.is_met_by(supports, job.loads)
    == meaning.will_do(shape, contacts, general, loads, margin)

  if margin is some(given) and job.allowances is some(allowances) {
    margins.allowances_stand_for_margin(
      shape,
      meaning.unrated(contacts),
      supporting.pins_in(supports),
      given,
      allowances,
    )
  }
}

internal proof fn picks_stand_for_candidates(
  job: Job,
  chosen: [Size],
  shape: Shape,
  contacts: [RatedContact],
  candidates: [RatedContact],
  general: Fraction,
  loads: [Load],
  margin: Fraction?,
) {
  require supporting.stand_for(job.fixed, shape, contacts, general),
    supporting.stand_for(job.candidates, shape, candidates, general)
  require stand_for(job, shape, loads, margin),
    job.is_done_by(chosen, job.loads) and job.has_no_spare(chosen)
  claim supporting.bearers_of(job.joined(chosen))
    == meaning.bearers(shape, picks.joined(contacts, candidates, chosen), general)
  claim just_do(shape, contacts, candidates, chosen, general, loads, margin)

  sufficing_will_do(
    job,
    job.joined(chosen),
    shape,
    picks.joined(contacts, candidates, chosen),
    general,
    loads,
    margin,
  )
  prove every position in 0..chosen.size {
    not meaning.will_do(
      shape,
      picks.joined(contacts, candidates, chosen.without(position)),
      general,
      loads,
      margin,
    )
  } by {
    others = chosen.without(position)
    sufficing_will_do(
      job,
      job.joined(others),
      shape,
      picks.joined(contacts, candidates, others),
      general,
      loads,
      margin,
    )
  }
}
