// Drops the picks that later ones made spare, whatever they were picked for.

part proofs/spares

import ./picks

// What some picks have to achieve.
internal trait Goal {
  spec candidate_count(self) -> Int

  spec is_met(self, chosen: [Size]) -> Bool
    require picks.are_positions(chosen, @candidate_count())

  // Whether the goal is met without the pick at this position.
  is_spare(self, chosen: [Size], position: Size) -> Bool
    proved require picks.are_picks(chosen, @candidate_count()) and position < chosen.size
    claim result == are_enough(self, chosen.without(position))
}

// Tries the earliest pick first. One that's needed is still needed once others have gone, so each
// is only tried once.
internal fn drop<G: Goal>(goal: G, edit chosen: List<Size>) {
  proved require more_never_hurt(goal) and are_enough(goal, chosen)
  claim are_just_enough(goal, chosen)

  var kept = 0
  while kept < chosen.size {
    decreases chosen.size - kept
    invariant are_enough(goal, chosen) and are_needed(goal, chosen, kept)

    if goal.is_spare(chosen, kept) {
      proof still_needed(goal, chosen, kept)
      _ = chosen.remove(kept)
    } else {
      kept += 1
    }
  }
}

internal spec fn are_enough<G: Goal>(goal: G, chosen: [Size]) -> Bool {
  picks.are_picks(chosen, goal.candidate_count()) and goal.is_met(chosen)
}

// Whether the picks aren't enough without any one of the first `count`.
internal spec fn are_needed<G: Goal>(goal: G, chosen: [Size], count: Int) -> Bool {
  count <= chosen.size
    and every position in 0..count { not are_enough(goal, chosen.without(position)) }
}

internal spec fn are_just_enough<G: Goal>(goal: G, chosen: [Size]) -> Bool {
  are_enough(goal, chosen) and are_needed(goal, chosen, chosen.size)
}

// Whether picks that are enough are always still enough with others added.
internal spec fn more_never_hurt<G: Goal>(goal: G) -> Bool {
  every fewer: [Size] {
    every more: [Size] {
      if include_enough(goal, more, fewer) { goal.is_met(more) }
    }
  }
}

// Whether `more` has all of the fewer picks, and those are enough.
internal spec fn include_enough<G: Goal>(goal: G, more: [Size], fewer: [Size]) -> Bool {
  are_enough(goal, fewer)
    and picks.are_picks(more, goal.candidate_count())
    and every at in fewer { more.has(at) }
}
