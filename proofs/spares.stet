// Why a pick that's needed only has to be tried once.

part of spares

proof fn still_needed<G: Goal>(goal: G, chosen: [Size], kept: Int) {
  require more_never_hurt(goal),
    picks.are_picks(chosen, goal.candidate_count()),
    0 <= kept < chosen.size
  require are_needed(goal, chosen, kept)
  claim are_needed(goal, chosen.without(kept), kept)

  prove every position in 0..kept {
    not are_enough(goal, chosen.without(kept).without(position))
  } by {
    (more, fewer) = (chosen.without(position), chosen.without(kept).without(position))
    two_fewer(chosen, goal.candidate_count(), position, kept)
    prove if are_enough(goal, fewer) { include_enough(goal, more, fewer) }
  }
}

proof fn two_fewer(chosen: [Size], count: Int, earlier: Int, later: Int) {
  require picks.are_picks(chosen, count), 0 <= earlier < later < chosen.size
  claim picks.are_picks(chosen.without(earlier), count)
  claim every at in chosen.without(later).without(earlier) { chosen.without(earlier).has(at) }
}
