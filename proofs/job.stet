// Why more picks never undo a job that's done.

part of job

internal proof fn Job.pins_of_picks(self, chosen: [Size]) {
  require picks.are_positions(chosen, @candidates.size)
  claim supporting.pins_in(@joined(chosen))
    == picks.joined(supporting.pins_in(@fixed), supporting.pins_in(@candidates), chosen)
}

internal proof fn Job.more_still_do(self, fewer: [Size], more: [Size], loads: [Resultant]) {
  require picks.are_picks(more, @candidates.size), every at in fewer { more.has(at) }
  require @is_done_by(fewer, loads)
  claim @is_done_by(more, loads)

  if @allowances is some(allowances) {
    slip.more_stay_firm(
      supporting.pins_in(@fixed),
      supporting.pins_in(@candidates),
      fewer,
      more,
      allowances,
    )
  }

  before = supporting.bearers_of(@joined(fewer))
  after = supporting.bearers_of(@joined(more))
  prove every load in loads { meaning.bears(after, load.load) } by {
    bearing.more_still_bear(before, after, places_of(@fixed.size, fewer, more), load.load)
  }
}

// Where the fixed pins and the fewer picks are, among the fixed pins and more picks.
spec fn places_of(fixed: Int, fewer: [Size], more: [Size]) -> [Int] {
  range_list(0, fixed) + fewer.map(pick => fixed + (more.find(pick) else 0))
}
