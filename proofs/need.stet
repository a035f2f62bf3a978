// Why pins that can't resist a load's work can't bear it.

part of need

spec fn values_of(limits: [Integer]) -> [Int] { limits.map(limit => limit.value()) }

spec fn are_limits(supports: [Support], limits: [Int], motion: Vector) -> Bool {
  limits.size == supports.size
    and every at, support in supports { plan.resists_at_most(support, motion, limits[at]) }
}

spec fn is_too_little(limit: Int, load: Resultant, motion: Vector) -> Bool {
  limit * load.total.value().unit < load.total.value().scaled.dot(motion)
}

proof fn limits_add_up(
  supports: [Support],
  limits: [Int],
  motion: Vector,
  trial: Trial,
  count: Int,
) {
  require are_limits(supports, limits, motion), 0 <= count <= supports.size
  require meaning.are_within(supporting.bearers_of(supports), trial.forces, trial.usage)
  claim limits[..count].sum() >= 0
  claim -meaning.sum_of(trial.forces[..count]).dot(motion) <= limits[..count].sum() * trial.usage

  if count > 0 {
    limits_add_up(supports, limits, motion, trial, count - 1)
    last = Amount { scaled: trial.forces[count - 1], unit: trial.usage }
    prove -last.scaled.dot(motion) <= limits[count - 1] * last.unit
  }
}

proof fn too_little_bears_nothing(
  supports: [Support],
  limits: [Int],
  load: Resultant,
  motion: Vector,
) {
  require are_limits(supports, limits, motion), is_too_little(limits.sum(), load, motion)
  claim not meaning.bears(supporting.bearers_of(supports), load.load)

  prove every trial: Trial {
    if meaning.is_balance(supporting.bearers_of(supports), load.load, trial) {
      trial.usage > trial.unit
    }
  } by {
    sharing.balance_by_total(supports, load, trial)
    limits_add_up(supports, limits, motion, trial, supports.size)
    (total, resisted) = (load.total.value(), -meaning.sum_of(trial.forces).dot(motion))
    prove resisted <= limits.sum() * trial.usage
    prove resisted * total.unit == total.scaled.dot(motion) * trial.unit
    prove resisted * total.unit > limits.sum() * total.unit * trial.unit
  }
}

proof fn others_fall_short(supports: [Support], limits: [Int], load: Resultant, motion: Vector) {
  require are_limits(supports, limits, motion)
  claim every at, limit in limits {
    if is_too_little(limits.sum() - limit, load, motion) {
      not meaning.bears(supporting.bearers_of(supports.without(at)), load.load)
    }
  } by {
    too_little_bears_nothing(supports.without(at), limits.without(at), load, motion)
  }
}
