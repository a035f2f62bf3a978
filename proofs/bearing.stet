// Why the three verdicts on a load rule each other out.

part of bearing

proof fn sum_allows(forces: [Vector], motion: Vector, count: Int) {
  require 0 <= count <= forces.size, every force in forces { force.dot(motion) >= 0 }
  claim meaning.sum_of(forces[..count]).dot(motion) >= 0

  if count > 0 {
    sum_allows(forces, motion, count - 1)
    plan.one_more_force(forces, count)
    prove forces[count - 1].dot(motion) >= 0
  }
}

// The load does work in the motion, and no pin's force does any against it.
proof fn escape_leaves_no_balance(supports: [Support], load: Resultant, motion: Vector) {
  require is_driven(supports, load, motion)
  claim every trial: Trial {
    not meaning.is_balance(supporting.bearers_of(supports), load.load, trial)
  } by {
    if meaning.is_balance(supporting.bearers_of(supports), load.load, trial) {
      sharing.balance_by_total(supports, load, trial)
      prove every at, force in trial.forces { force.dot(motion) >= 0 } by {
        prove supporting.pins_in(supports)[at].allows(motion)
        supporting.borne_force_allows(supports[at], force, trial.usage, motion)
      }

      sum_allows(trial.forces, motion, trial.forces.size)
      prove trial.forces[..trial.forces.size] == trial.forces
      total = load.total.value()
      work_in_proportion(
        meaning.sum_of(trial.forces),
        total.unit,
        total.scaled.times(-1),
        trial.unit,
        motion,
      )
    }
  }
}

proof fn work_in_proportion(a: Vector, a_factor: Int, b: Vector, b_factor: Int, motion: Vector) {
  require a.times(a_factor) == b.times(b_factor), a_factor > 0, b_factor > 0
  claim a.dot(motion).sign() == b.dot(motion).sign()

  prove a.dot(motion) * a_factor == b.dot(motion) * b_factor
}

proof fn least_decides(bearers: [Bearer], load: Load, best: Trial) {
  require meaning.is_least(bearers, load, best)
  claim meaning.bears(bearers, load) == (best.usage <= best.unit)

  prove every other: Trial {
    if meaning.is_balance(bearers, load, other) and other.usage <= other.unit {
      best.usage <= best.unit
    }
  } by {
    prove best.usage * other.unit <= other.usage * best.unit
    prove other.usage * best.unit <= other.unit * best.unit
  }
}

internal proof fn driven_stands_for_contacts(
  supports: [Support],
  shape: Shape,
  contacts: [Contact],
  load: Resultant,
) {
  require contact.are_placed(shape, contacts, supporting.pins_in(supports))
  claim every motion: Vector {
    if is_best_driven(supports, load, motion) {
      meaning.is_best_driven(shape, contacts, load.load, motion)
    }
  }

  contact.pins_stand_for_contacts(shape, contacts, supporting.pins_in(supports))
  escape.clear_stands_for_contacts(shape, contacts, supporting.pins_in(supports))
  (total, exact) = (load.total.value(), meaning.total_of(load.load.pushes, load.load.torque))
  prove every motion: Vector {
    meaning.drives(load.load, motion) == (total.scaled.dot(motion) > 0)
  } by {
    work_in_proportion(total.scaled, exact.unit, exact.scaled, total.unit, motion)
  }
}
