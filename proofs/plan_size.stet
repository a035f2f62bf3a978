// A limit on the numbers in any plan that's found. It's far too high, but it only has to exist.

part of plan

spec fn size_of(force: Wrench) -> Int { force.value().scaled.norm() + force.value().unit }

spec fn is_offered(support: Support, force: Wrench) -> Bool {
  support.extremes.has(force) or size_of(force) <= 1
}

spec fn widest_of(support: Support) -> Int {
  opaque

  claim result >= 0 and every force in support.extremes { size_of(force) <= result }

  support.extremes.sum(force => size_of(force))
}

spec fn offer_limit(supports: [Support]) -> Int {
  opaque

  claim result >= 1 and every support in supports { widest_of(support) <= result }

  1 + supports.sum(support => widest_of(support))
}

spec fn unit_limit(supports: [Support], count: Int) -> Int {
  claim result >= 1

  if count <= 0 { 1 } else { unit_limit(supports, count - 1) * offer_limit(supports) }
}

spec fn force_limit(supports: [Support]) -> Int {
  opaque

  claim result >= unit_limit(supports, supports.size)

  offer_limit(supports) * unit_limit(supports, supports.size)
}

internal spec fn size_limit(supports: [Support]) -> Int {
  claim result >= 1

  (supports.size + 1) * force_limit(supports)
}

proof fn units_are_small(supports: [Support], forces: [Wrench], count: Int) {
  require forces.size == supports.size, 0 <= count <= forces.size
  require every at, force in forces { is_offered(supports[at], force) }
  claim wrench.product_of_units(forces, count) <= unit_limit(supports, count)

  if count > 0 {
    units_are_small(supports, forces, count - 1)
    prove size_of(forces[count - 1]) <= offer_limit(supports)
  }
}

internal proof fn product_is_within(a: Int, a_limit: Int, b: Int, b_limit: Int) {
  require a.abs() <= a_limit, b.abs() <= b_limit
  claim (a * b).abs() <= a_limit * b_limit
}

proof fn scaled_offer_is_small(
  supports: [Support],
  at: Int,
  offer: Wrench,
  force: Vector,
  usage: Int,
) {
  require 0 <= at < supports.size,
    is_offered(supports[at], offer),
    0 < usage <= unit_limit(supports, supports.size)
  require offer.value().equals(Amount { scaled: force, unit: usage })
  claim force.norm() <= force_limit(supports)

  (scaled, unit) = (offer.value().scaled, offer.value().unit)
  prove size_of(offer) <= offer_limit(supports)
  prove force.x.abs() * unit == scaled.x.abs() * usage
  prove force.y.abs() * unit == scaled.y.abs() * usage
  prove force.z.abs() * unit == scaled.z.abs() * usage
  prove force.norm() <= force.norm() * unit
  product_is_within(
    scaled.norm(),
    offer_limit(supports),
    usage,
    unit_limit(supports, supports.size),
  )
}
