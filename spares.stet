// Drops the picks that later ones made spare, whatever they were picked for.

part proofs/spares

import ./picks

// What some picks have to achieve, and how to find out whether one of them is spare.
internal trait Goal {
  spec candidate_count(self) -> Int

  spec is_met(self, chosen: [Size]) -> Bool
    require picks.are_positions(chosen, @candidate_count())

  // What's sure of the other picks when one is found spare. It's less if that rests on a guess.
  spec is_assured(self, chosen: [Size]) -> Bool { are_enough(self, chosen) }

  try_without(self, chosen: [Size], position: Size) -> Finding
    proved require picks.are_picks(chosen, @candidate_count()) and position < chosen.size
    claim match result {
      :spare => @is_assured(chosen.without(position))
      :needed(others) =>
        not are_enough(self, chosen.without(position)) and are_each_needed(self, chosen, others)
    }
}

// `needed` has the positions of any other picks that the same trial showed to be needed.
internal type Finding = spare | needed(Set<Size>)

// Tries the earliest pick first. One that's needed is still needed once others have gone, so each
// is only tried once.
internal fn drop<G: Goal>(goal: G, edit chosen: List<Size>) {
  proved require more_never_hurt(goal)
  proved require picks.are_picks(chosen, goal.candidate_count()) and goal.is_assured(chosen)
  claim picks.are_picks(chosen, goal.candidate_count()) and goal.is_assured(chosen)
  claim are_needed(goal, chosen, chosen.size)

  var kept = 0, needed = Set<Size>()
  while kept < chosen.size {
    decreases chosen.size - kept

    // Dropping a pick loses nothing that's assured, and those that have been kept are needed.
    invariant picks.are_picks(chosen, goal.candidate_count()) and goal.is_assured(chosen)
    invariant are_needed(goal, chosen, kept) and are_each_needed(goal, chosen, needed)

    if needed.has(kept) {
      kept += 1
    } else if goal.try_without(chosen, kept) is :needed(others) {
      needed.add_all(others)
      kept += 1
    } else {
      proof still_needed(goal, chosen, kept)
      _ = chosen.remove(kept)
      needed.clear()
    }
  }
}

internal spec fn are_enough<G: Goal>(goal: G, chosen: [Size]) -> Bool {
  picks.are_picks(chosen, goal.candidate_count()) and goal.is_met(chosen)
}

// Whether the picks aren't enough without any one of the first `count`.
internal spec fn are_needed<G: Goal>(goal: G, chosen: [Size], count: Int) -> Bool {
  count <= chosen.size
    and every position in 0..count { not are_enough(goal, chosen.without(position)) }
}

// The same, for the picks at these positions.
internal spec fn are_each_needed<G: Goal>(goal: G, chosen: [Size], positions: Set<Size>) -> Bool {
  every position in 0..chosen.size {
    not (positions.has(position) and are_enough(goal, chosen.without(position)))
  }
}

internal spec fn are_just_enough<G: Goal>(goal: G, chosen: [Size]) -> Bool {
  are_enough(goal, chosen) and are_needed(goal, chosen, chosen.size)
}

// Whether picks that are enough are always still enough with others added.
internal spec fn more_never_hurt<G: Goal>(goal: G) -> Bool {
  every fewer: [Size] {
    every more: [Size] {
      if include_enough(goal, more, fewer) { goal.is_met(more) }
    }
  }
}

// Whether `more` has all of the fewer picks, and those are enough.
internal spec fn include_enough<G: Goal>(goal: G, more: [Size], fewer: [Size]) -> Bool {
  are_enough(goal, fewer)
    and picks.are_picks(more, goal.candidate_count())
    and every at in fewer { more.has(at) }
}
