// Why the picks that screening shows to be needed are, and stay so once others have gone.

part of load_spares

// Whether the job isn't done without any one of the picks at these positions.
spec fn are_shown(job: Job, chosen: [Size], positions: Set<Size>) -> Bool {
  every position in 0..chosen.size {
    not (positions.has(position) and job.is_done_by(chosen.without(position), job.loads))
  }
}

proof fn one_pick_fewer(job: Job, chosen: [Size], position: Int) {
  require picks.are_positions(chosen, job.candidates.size), 0 <= position < chosen.size
  claim job.joined(chosen).without(job.fixed.size + position)
    == job.joined(chosen.without(position))
}

proof fn more_never_hurt_guessed(goal: Guessed) {
  claim spares.more_never_hurt(goal)

  prove every fewer: [Size] {
    every more: [Size] {
      if spares.include_enough(goal, more, fewer) { goal.is_met(more) }
    }
  } by {
    goal.job.more_still_do(fewer, more, goal.job.loads)
  }
}

proof fn more_never_hurt_checked(goal: Checked) {
  claim spares.more_never_hurt(goal)

  prove every fewer: [Size] {
    every more: [Size] {
      if spares.include_enough(goal, more, fewer) { goal.is_met(more) }
    }
  } by {
    goal.job.more_still_do(fewer, more, goal.job.loads)
  }
}
