// Drops the spare picks for some loads, with the estimate to save on sharing each load exactly.
// Neither way keeps a pick on a guess alone, but the quicker one may drop a pick that's needed.

part proofs/load_spares

import ./estimate { Estimate }
import ./job { Job }
import ./load { Resultant }
import ./need
import ./picks
import ./spares { Finding, Goal }

// Takes a load that seems to be borne to be so. What's left may only hold by the margin.
internal fn drop_by_guessing(job: Job, estimate: Estimate, edit chosen: List<Size>) {
  proved require estimate.count() == job.candidates.size and job.is_done_by(chosen, [])
  claim job.is_done_by(chosen, []) and job.has_no_spare(chosen)

  goal = Guessed { job, estimate }
  proof more_never_hurt_guessed(goal)
  spares.drop(goal, edit chosen)
}

// Shares every load before it drops a pick, so what's left still bears them all.
internal fn drop_exactly(job: Job, estimate: Estimate, edit chosen: List<Size>) {
  proved require estimate.count() == job.candidates.size and job.is_done_by(chosen, job.loads)
  claim job.is_done_by(chosen, job.loads) and job.has_no_spare(chosen)

  goal = Checked { job, estimate }
  proof more_never_hurt_checked(goal)
  spares.drop(goal, edit chosen)
}

type Guessed { job: read Job, estimate: read Estimate }
  claim @estimate.count() == @job.candidates.size

Guessed is Goal {
  spec fn candidate_count(self) -> Int { @job.candidates.size }

  spec fn is_met(self, chosen: [Size]) -> Bool { @job.is_done_by(chosen, @job.loads) }

  spec fn is_assured(self, chosen: [Size]) -> Bool { @job.is_done_by(chosen, []) }

  fn try_without(self, chosen: [Size], position: Size) -> Finding {
    Screening { needed, doubtful } = screen(@job, @estimate, chosen, position)
    if needed.has(position) { return :needed(needed) }
    if @job.will_do(picks.without(chosen, position), doubtful) { :spare } else { :needed(needed) }
  }
}

type Checked { job: read Job, estimate: read Estimate }
  claim @estimate.count() == @job.candidates.size

Checked is Goal {
  spec fn candidate_count(self) -> Int { @job.candidates.size }

  spec fn is_met(self, chosen: [Size]) -> Bool { @job.is_done_by(chosen, @job.loads) }

  fn try_without(self, chosen: [Size], position: Size) -> Finding {
    needed = screen(@job, @estimate, chosen, position).needed
    if needed.has(position) { return :needed(needed) }
    if @job.will_do(picks.without(chosen, position), @job.loads) { :spare } else { :needed(needed) }
  }
}

// What's found out about leaving out a pick, without sharing any load. `needed` has the positions
// of picks that are shown to be needed, and `doubtful` has loads that seem too great for the
// others.
data Screening { needed: Set<Size>, doubtful: List<Resultant> }

// If leaving out the pick seems to overload the others, the motion by which it does may show that
// it's needed, along with later picks. The remaining loads are then skipped.
fn screen(job: Job, estimate: Estimate, chosen: [Size], position: Size) -> Screening {
  proved require estimate.count() == job.candidates.size
  proved require picks.are_picks(chosen, job.candidates.size) and position < chosen.size
  claim are_shown(job, chosen, result.needed)
  claim every load in result.doubtful { job.loads.has(load) }

  others = picks.without(chosen, position)
  var needed = Set<Size>(), doubtful = List<Resultant>()
  for load in job.loads {
    motion = estimate.overload(others, load) else continue
    shown = need.shown_by(motion, job.supports(chosen), load)
    for at in position..chosen.size {
      proof one_pick_fewer(job, chosen, at)
      if shown[job.fixed.size + at] { needed.add(at) }
    }

    if needed.has(position) { break }
    doubtful.push(load)
  }

  Screening { needed, doubtful }
}
