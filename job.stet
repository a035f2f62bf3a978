// What choosing for loads has to work with, and what its picks have to do.

part proofs/job

import ./bearing { Balance }
import ./fraction { Fraction }
import ./load { Load, Resultant }
import ./margin as margins { Allowance }
import ./meaning
import ./picks
import ./shape { Shape }
import ./slip
import ./support as supporting { Support }

// The allowances are for the margin, if there's one.
internal type Job {
  pub readonly fixed: List<Support>,
  pub readonly candidates: List<Support>,
  pub readonly loads: List<Resultant>,
  pub readonly allowances: List<Allowance>?,
}
  claim if @allowances is some(allowances) { margins.let_escapes_slip(allowances) }

internal fn Job.new(
  shape: Shape,
  take fixed: List<Support>,
  take candidates: List<Support>,
  loads: [Load],
  margin: Fraction?,
) -> Job {
  proved require if margin is some(given) { given.top() >= 0 }
  claim result.fixed == old fixed and result.candidates == old candidates
  claim result.stands_for(shape, loads, margin)

  allowances = margin.map(given => margins.allowances(shape, given))
  if margin is some(given) and allowances is some(made) {
    proof margins.escapes_slip(shape, given, made)
  }

  Job { fixed, candidates, loads: loads.map(load => Resultant(load)), allowances }
}

// The fixed pins, followed by the chosen candidates.
internal fn Job.supports(self, chosen: [Size]) -> List<Support> {
  proved require picks.are_positions(chosen, @candidates.size)
  claim result == @joined(chosen)

  picks.with_chosen(@fixed, @candidates, chosen)
}

// Whether the picks hold by the margin, if there's one, and bear these loads.
internal fn Job.will_do(self, chosen: [Size], loads: [Resultant]) -> Bool {
  proved require picks.are_picks(chosen, @candidates.size)
  claim result == @is_done_by(chosen, loads)

  supports = @supports(chosen)
  if @allowances is some(allowances)
      and slip.slip_from(supporting.pins_of(supports), allowances) is not none {
    return false
  }

  loads.all(load => bearing.attempt(supports, load) is :borne(_))
}

// Returns none unless every load is borne.
internal fn Job.balances(self, chosen: [Size]) -> List<Balance>? {
  proved require picks.are_positions(chosen, @candidates.size)
  claim (result is not none) == every load in @loads {
    meaning.bears(supporting.bearers_of(@joined(chosen)), load.load)
  }

  claim if result is some(balances) { are_borne(@joined(chosen), @loads, balances) }

  supports = @supports(chosen)
  var balances = List<Balance>()
  for load in @loads {
    :borne(balance) = bearing.judge(supports, load) else return none
    balances.push(balance)
  }

  balances
}

// Whether the job has the totals of the caller's loads, and the allowances for the caller's margin.
internal spec fn Job.stands_for(self, shape: Shape, loads: [Load], margin: Fraction?) -> Bool {
  @loads.size == loads.size
    and (every at, load in loads { @loads[at].load == load })
    and if margin is some(given) {
      @allowances is some(allowances)
        and given.top() >= 0
        and margins.are_of(shape, given, allowances)
    } else {
      @allowances is none
    }
}

internal spec fn Job.joined(self, chosen: [Size]) -> [Support] {
  require picks.are_positions(chosen, @candidates.size)

  picks.joined(@fixed, @candidates, chosen)
}

// Whether the supports hold by the margin, if there's one, and bear these loads.
internal spec fn Job.is_met_by(self, supports: [Support], loads: [Resultant]) -> Bool {
  (if @allowances is some(allowances) {
    margins.are_firm(supporting.pins_in(supports), allowances)
  }) and every load in loads { meaning.bears(supporting.bearers_of(supports), load.load) }
}

// The same, for the fixed pins and some picks.
internal spec fn Job.is_done_by(self, chosen: [Size], loads: [Resultant]) -> Bool {
  picks.are_picks(chosen, @candidates.size) and @is_met_by(@joined(chosen), loads)
}

internal spec fn Job.has_no_spare(self, chosen: [Size]) -> Bool {
  every position in 0..chosen.size { not @is_done_by(chosen.without(position), @loads) }
}

internal spec fn are_borne(supports: [Support], loads: [Resultant], balances: [Balance]) -> Bool {
  balances.size == loads.size and every at, balance in balances {
    meaning.is_least(supporting.bearers_of(supports), loads[at].load, balance.value())
      and balance.usage.top() <= balance.usage.bottom()
  }
}
