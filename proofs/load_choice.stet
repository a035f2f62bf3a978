// Why running out of candidates means that all are picked, and why an answer for a job is also
// true of the caller's contacts.

part of load_choice

proof fn all_are_picked(job: Job, chosen: [Size]) {
  require picks.are_picks(chosen, job.candidates.size),
    every at in 0..job.candidates.size { chosen.has(at) }
  claim job.joined(chosen) == job.fixed + job.candidates

  picks_count_up(chosen, job.candidates.size, job.candidates.size)
}

proof fn picks_count_up(chosen: [Size], count: Int, done: Int) {
  require picks.are_picks(chosen, count),
    (every at in 0..count { chosen.has(at) }),
    0 <= done <= count
  claim done <= chosen.size and every at in 0..done { chosen[at] == at }

  if done > 0 { picks_count_up(chosen, count, done - 1) }
}

proof fn met_job_will_do(
  job: Job,
  supports: [Support],
  shape: Shape,
  contacts: [RatedContact],
  general: Fraction,
  loads: [Load],
  margin: Fraction?,
) {
  require supporting.stand_for(supports, shape, contacts, general),
    job.stands_for(shape, loads, margin)
  claim supporting.bearers_of(supports) == meaning.bearers(shape, contacts, general)
  claim job.is_met_by(supports, job.loads)
    == meaning.will_do(shape, contacts, general, loads, margin)

  if margin is some(given) and job.allowances is some(allowances) {
    margins.allowances_stand_for_margin(
      shape,
      meaning.unrated(contacts),
      supporting.pins_in(supports),
      given,
      allowances,
    )
  }
}

proof fn picks_stand_for_candidates(
  job: Job,
  chosen: [Size],
  shape: Shape,
  contacts: [RatedContact],
  candidates: [RatedContact],
  general: Fraction,
  loads: [Load],
  margin: Fraction?,
) {
  require supporting.stand_for(job.fixed, shape, contacts, general),
    supporting.stand_for(job.candidates, shape, candidates, general)
  require job.stands_for(shape, loads, margin),
    job.is_done_by(chosen, job.loads) and job.has_no_spare(chosen)
  claim supporting.bearers_of(job.joined(chosen))
    == meaning.bearers(shape, picks.joined(contacts, candidates, chosen), general)
  claim just_do(shape, contacts, candidates, chosen, general, loads, margin)

  met_job_will_do(
    job,
    job.joined(chosen),
    shape,
    picks.joined(contacts, candidates, chosen),
    general,
    loads,
    margin,
  )
  prove every position in 0..chosen.size {
    not meaning.will_do(
      shape,
      picks.joined(contacts, candidates, chosen.without(position)),
      general,
      loads,
      margin,
    )
  } by {
    others = chosen.without(position)
    met_job_will_do(
      job,
      job.joined(others),
      shape,
      picks.joined(contacts, candidates, others),
      general,
      loads,
      margin,
    )
  }
}

// The job's candidates are those at the `open` positions in the caller's list.
internal proof fn answer_stands_for_call(
  answer: LoadChoice,
  job: Job,
  open: [Size],
  shape: Shape,
  contacts: [RatedContact],
  candidates: [RatedContact],
  general: Fraction,
  loads: [Load],
  margin: Fraction?,
) {
  spec kept = meaning.not_passed_over(contacts, candidates)
  spec all = contacts + kept
  spec touches = meaning.unrated(all)
  spec bearers = meaning.bearers(shape, all, general)

  require answer.is_true_of(job),
    job.stands_for(shape, loads, margin),
    holes.are_open(contacts, candidates, open)
  require supporting.stand_for(job.fixed, shape, contacts, general),
    supporting.stand_for(job.candidates, shape, kept, general)

  claim if answer is :escapes(motion) { meaning.is_best_escape(shape, touches, motion.value()) }
  claim if answer is :loose(motion) and margin is some(given) {
    meaning.holds(shape, touches) and meaning.slips(shape, touches, given, motion.value())
  }

  claim supporting.bearers_of(job.fixed + job.candidates) == bearers
  claim if answer is :gives_way(position, _) | :overloaded(position, _) {
    meaning.will_do(shape, all, general, loads[..position], margin)
  }

  claim if answer is :gives_way(position, motion) {
    meaning.is_best_driven(shape, touches, loads[position], motion.value())
  }

  claim if answer is :borne(chosen, _) {
    listed = chosen.map(at => open[at])
    just_do(shape, contacts, candidates, listed, general, loads, margin)
      and supporting.bearers_of(job.joined(chosen))
        == meaning.bearers(shape, picks.joined(contacts, candidates, listed), general)
  }

  supports = job.fixed + job.candidates
  pins = supporting.pins_in(supports)
  supporting.supports_stand_for_contacts(supports, shape, all, general)
  contact.pins_stand_for_contacts(shape, touches, pins)
  escape.best_stands_for_contacts(shape, touches, pins)
  if margin is some(given) and job.allowances is some(allowances) {
    margins.allowances_stand_for_margin(shape, touches, pins, given, allowances)
  }

  if answer is :gives_way(position, _) {
    bearing.driven_stands_for_contacts(supports, shape, touches, job.loads[position])
  }

  if answer is :borne(chosen, _) {
    picks_stand_for_candidates(job, chosen, shape, contacts, kept, general, loads, margin)
    listed = chosen.map(at => open[at])
    renumbering_keeps_picks(contacts, candidates, open, chosen, listed)
    prove every position in 0..chosen.size {
      picks.joined(contacts, candidates, listed.without(position))
        == picks.joined(contacts, kept, chosen.without(position))
    }
  }
}

proof fn renumbering_keeps_picks(
  contacts: [RatedContact],
  candidates: [RatedContact],
  open: [Size],
  chosen: [Size],
  listed: [Size],
) {
  require holes.are_open(contacts, candidates, open), picks.are_positions(chosen, open.size)
  require listed.size == chosen.size, every position, at in chosen { listed[position] == open[at] }
  claim picks.are_positions(listed, candidates.size)
  claim picks.joined(contacts, candidates, listed)
    == picks.joined(contacts, meaning.not_passed_over(contacts, candidates), chosen)
}
