// Why the three verdicts on a load rule each other out.

part of bearing

proof fn sum_allows(forces: [Vector], motion: Vector, count: Int) {
  require 0 <= count <= forces.size, every force in forces { force.dot(motion) >= 0 }
  claim meaning.sum_of(forces[..count]).dot(motion) >= 0

  if count > 0 {
    sum_allows(forces, motion, count - 1)
    prove forces[count - 1].dot(motion) >= 0
  }
}

// The load does work in the motion, and no pin's force does any against it.
proof fn escape_leaves_no_balance(supports: [Support], load: Resultant, motion: Vector) {
  require is_driven(supports, load, motion)
  claim every trial: Trial {
    not meaning.is_balance(supporting.bearers_of(supports), load.load, trial)
  } by {
    if meaning.is_balance(supporting.bearers_of(supports), load.load, trial) {
      sharing.balance_by_total(supports, load, trial)
      prove every at, force in trial.forces { force.dot(motion) >= 0 } by {
        supporting.borne_force_allows(supports[at], force, trial.usage, motion)
      }

      sum_allows(trial.forces, motion, trial.forces.size)
      total = load.total.value()
      work_in_proportion(
        meaning.sum_of(trial.forces),
        total.unit,
        total.scaled.times(-1),
        trial.unit,
        motion,
      )
    }
  }
}

proof fn work_in_proportion(a: Vector, a_factor: Int, b: Vector, b_factor: Int, motion: Vector) {
  require a.times(a_factor) == b.times(b_factor), a_factor > 0, b_factor > 0
  claim a.dot(motion).sign() == b.dot(motion).sign()

  prove a.dot(motion) * a_factor == b.dot(motion) * b_factor
}

internal proof fn driven_stands_for_contacts(
  supports: [Support],
  shape: Shape,
  contacts: [Contact],
  load: Resultant,
) {
  require contact.are_placed(shape, contacts, supporting.pins_in(supports))
  claim every motion: Vector {
    if is_best_driven(supports, load, motion) {
      meaning.is_best_driven(shape, contacts, load.load, motion)
    }
  }

  contact.pins_stand_for_contacts(shape, contacts, supporting.pins_in(supports))
  escape.clear_stands_for_contacts(shape, contacts, supporting.pins_in(supports))
  (total, exact) = (load.total.value(), meaning.total_of(load.load.pushes, load.load.torque))
  prove every motion: Vector {
    meaning.drives(load.load, motion) == (total.scaled.dot(motion) > 0)
  } by {
    work_in_proportion(total.scaled, exact.unit, exact.scaled, total.unit, motion)
  }
}

// Whether each of the fewer contacts is at its own place among the others.
internal spec fn are_among(fewer: [Bearer], more: [Bearer], places: [Int]) -> Bool {
  places.size == fewer.size
    and (every bearer in more { bearer.strength.top() > 0 })
    and every at, place in places {
      0 <= place < more.size
        and more[place] == fewer[at]
        and every earlier in 0..at { places[earlier] != place }
    }
}

// The first `count` forces at their places, with zeros everywhere else.
spec fn spread(forces: [Vector], places: [Int], size: Int, count: Int) -> [Vector] {
  claim result.size == max(size, 0)

  if not 0 < count <= min(forces.size, places.size) { return sharing.zeros(size) }
  rest = spread(forces, places, size, count - 1)
  if 0 <= places[count - 1] < size {
    rest.with_item_at(places[count - 1], forces[count - 1])
  } else {
    rest
  }
}

proof fn spread_keeps_sum(
  fewer: [Bearer],
  more: [Bearer],
  places: [Int],
  trial: Trial,
  count: Int,
) {
  require are_among(fewer, more, places),
    meaning.are_within(fewer, trial.forces, trial.usage),
    0 <= count <= fewer.size

  spec forces = spread(trial.forces, places, more.size, count)
  claim meaning.are_within(more, forces, trial.usage)
  claim meaning.sum_of(forces) == meaning.sum_of(trial.forces[..count])
  claim every later in count..places.size { forces[places[later]].is_zero() }

  if count > 0 {
    spread_keeps_sum(fewer, more, places, trial, count - 1)
    rest = spread(trial.forces, places, more.size, count - 1)
    prove rest[places[count - 1]].is_zero()
  }
}

// The contacts that are added can do nothing.
proof fn balance_spreads(fewer: [Bearer], more: [Bearer], places: [Int], load: Load, trial: Trial) {
  require are_among(fewer, more, places), meaning.is_balance(fewer, load, trial)
  claim any other: Trial {
    meaning.is_balance(more, load, other)
      and other.usage == trial.usage
      and other.unit == trial.unit
  }

  spread_keeps_sum(fewer, more, places, trial, fewer.size)
  prove meaning.is_balance(more, load, Trial {
    ..trial,
    forces: spread(trial.forces, places, more.size, fewer.size),
  })
}

internal proof fn more_still_bear(fewer: [Bearer], more: [Bearer], places: [Int], load: Load) {
  require are_among(fewer, more, places), meaning.bears(fewer, load)
  claim meaning.bears(more, load)

  prove every trial: Trial {
    if meaning.is_balance(fewer, load, trial) and trial.usage <= trial.unit {
      meaning.bears(more, load)
    }
  } by {
    balance_spreads(fewer, more, places, load, trial)
  }
}

internal proof fn balance_takes_one_more(more: [Bearer], added: Int, load: Load, trial: Trial) {
  require 0 <= added < more.size, every bearer in more { bearer.strength.top() > 0 }
  require meaning.is_balance(more.without(added), load, trial)
  claim any other: Trial {
    meaning.is_balance(more, load, other)
      and other.usage == trial.usage
      and other.unit == trial.unit
  }

  places = range_list(0, more.size - 1).map(at => if at < added { at } else { at + 1 })
  balance_spreads(more.without(added), more, places, load, trial)
}

internal proof fn usages_are_ordered(lower: Balance, higher: Balance) {
  require lower.value().usage * higher.value().unit <= higher.value().usage * lower.value().unit
  claim lower.usage.top() * higher.usage.bottom() <= higher.usage.top() * lower.usage.bottom()

  (a, b) = (lower.value(), higher.value())
  prove a.usage * b.unit * lower.usage.bottom() * higher.usage.bottom()
    <= b.usage * a.unit * lower.usage.bottom() * higher.usage.bottom()
  prove lower.usage.top() * higher.usage.bottom() * (a.unit * b.unit)
    <= higher.usage.top() * lower.usage.bottom() * (a.unit * b.unit)
}
