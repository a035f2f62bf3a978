// Why the solver's weights give forces that the pins can exert, and that balance.

part of verdict

// Whether each force is the weighted sum of its pin's two limits.
spec fn are_mixes(limits: [Triple], weights: [Integer], forces: [Force]) -> Bool {
  2 * forces.size <= limits.size and weights.size == limits.size and every at, force in forces {
    force.value() == limits[2 * at].value()
      .times(weights[2 * at].value())
      .plus(limits[2 * at + 1].value().times(weights[2 * at + 1].value()))
  }
}

proof fn mixes_are_exerted(pins: [Pin], limits: [Triple], weights: [Integer], forces: [Force]) {
  require contact.are_limits(pins, limits), every weight in weights { weight.value() > 0 }
  require forces.size == pins.size, are_mixes(limits, weights, forces)
  claim are_exerted(pins, forces)

  prove every at, pin in pins {
    meaning.can_exert(pin.contact, pin.normal.value(), forces[at].value())
  } by {
    contact.mix_is_in_cone(pin, weights[2 * at].value(), weights[2 * at + 1].value())
  }
}

proof fn mixes_add_up(limits: [Triple], weights: [Integer], forces: [Force], count: Int) {
  require are_mixes(limits, weights, forces), 0 <= count <= forces.size

  spec total = solver.weighted_sum(limits, weights, 2 * count)
  claim forces[..count].sum(force => force.value().x) == total.x
  claim forces[..count].sum(force => force.value().y) == total.y
  claim forces[..count].sum(force => force.value().z) == total.z

  if count > 0 {
    mixes_add_up(limits, weights, forces, count - 1)
    prove total
      == solver.weighted_sum(limits, weights, 2 * (count - 1)).plus(forces[count - 1].value())
  }
}

spec fn reach(vector: Triple) -> Int { max(vector.x.value().abs(), vector.y.value().abs()) }

// Whether the first pin's force isn't zero, so that there's something to scale the forces by.
spec fn has_a_push(limits: [Triple], weights: [Integer]) -> Bool {
  if limits.size < 2 or weights.size < 2 { return false }
  force =
    limits[0].value().times(weights[0].value()).plus(limits[1].value().times(weights[1].value()))
  force.x != 0 or force.y != 0
}

proof fn first_pin_pushes(pins: [Pin], limits: [Triple], weights: [Integer]) {
  require contact.are_limits(pins, limits),
    solver.is_balance(limits, weights),
    contact.are_tight(pins)
  claim has_a_push(limits, weights)

  prove not contact.is_free(pins, Vector { x: 1, y: 0, z: 0 })

  contact.mix_is_in_cone(pins[0], weights[0].value(), weights[1].value())
}
