// Why a pin's two limits say the same as its friction cone.

part of contact

// An edge with a point between its ends has some length.
proof fn has_a_direction(from: Point, to: Point, inside: Point) {
  require inside.is_between(from, to)
  claim not from.step_to(to).is_zero()

  back = inside.step_to(from)
  ahead = inside.step_to(to)
  prove back.dot(ahead) * from.value().z
    == back.dot(back) * to.value().z + back.dot(from.step_to(to)) * inside.value().z
  prove back.dot(ahead) * from.value().z < 0
}

// A point that's inside one edge is on no corner, and inside no other edge.
proof fn edge_is_the_only_one(shape: Shape, edge: Int, point: Point) {
  require shape.is_inside_edge(edge, point)
  claim every at, corner in shape.corners { corner != point } by {
    outline.no_corner_inside(shape.corners, edge, point.value(), at)
    plane.pair(point.value(), point.value())
  }

  claim every other in 0..shape.edges.size {
    other == edge or not shape.is_inside_edge(other, point)
  } by {
    outline.are_apart(shape.corners, edge, other)
  }
}

internal proof fn pins_stand_for_contacts(shape: Shape, contacts: [Contact], pins: [Pin]) {
  require are_placed(shape, contacts, pins)
  claim every motion: Vector {
    is_free(pins, motion) == meaning.is_escape(shape, contacts, motion)
  } by {
    prove every at in 0..pins.size {
      pins[at].allows(motion)
        == meaning.allows(contacts[at], meaning.normal_at(shape, contacts[at].at), motion)
    }
  }
}

// A motion gets past some pins exactly when all of their limits allow it.
internal proof fn limits_decide(pins: [Pin], limits: [Triple]) {
  require are_limits(pins, limits)
  claim every motion: Vector { is_free(pins, motion) == solver.is_free(limits, motion) } by {
    if is_free(pins, motion) {
      prove every at in 0..limits.size { limits[at].value().dot(motion) >= 0 } by {
        limits_decide_motion(pins[at / 2], motion)
      }
    } else if solver.is_free(limits, motion) {
      prove every at in 0..pins.size { pins[at].allows(motion) } by {
        limits_decide_motion(pins[at], motion)
      }
    }
  }
}

internal proof fn limits_decide_motion(pin: Pin, motion: Vector) {
  claim pin.allows(motion)
    == (pin.limit_value(1).dot(motion) >= 0 and pin.limit_value(-1).dot(motion) >= 0)

  velocity = meaning.velocity(motion, pin.contact.at)
  leaving = pin.normal.value().dot(velocity)
  slipping = pin.normal.value().cross(velocity).z
  push = pin.contact.friction.denominator.value()
  drag = pin.contact.friction.numerator.value()
  prove pin.limit_value(1).dot(motion) == leaving * push + slipping * drag
  prove pin.limit_value(-1).dot(motion) == leaving * push - slipping * drag
}

// A press is the work against whichever limit resists more.
internal proof fn press_by_limits(pin: Pin, motion: Vector) {
  claim pin.press(motion) == -min(pin.limit_value(1).dot(motion), pin.limit_value(-1).dot(motion))

  velocity = meaning.velocity(motion, pin.contact.at)
  leaving = pin.normal.value().dot(velocity) * pin.contact.friction.bottom()
  slipping = pin.normal.value().cross(velocity).z * pin.contact.friction.top()
  prove pin.limit_value(1).dot(motion) == leaving + slipping
  prove pin.limit_value(-1).dot(motion) == leaving - slipping
}

internal proof fn mix_is_in_cone(pin: Pin, left: Int, right: Int) {
  require left > 0, right > 0

  spec force = pin.limit_value(1).times(left).plus(pin.limit_value(-1).times(right))
  claim meaning.can_exert(pin.contact, pin.normal.value(), force)

  normal = pin.normal.value()
  at = pin.contact.at.value()
  push = pin.contact.friction.denominator.value()
  drag = pin.contact.friction.numerator.value()
  scale = (normal.x * normal.x + normal.y * normal.y) * at.z
  prove scale > 0
  prove normal.x * force.x + normal.y * force.y == scale * push * (left + right)
  prove normal.x * force.y - normal.y * force.x == scale * drag * (left - right)
  cone_holds_mix(scale, push, drag, left, right)
}

proof fn cone_holds_mix(scale: Int, push: Int, drag: Int, left: Int, right: Int) {
  require scale > 0, push > 0, drag >= 0, left > 0, right > 0
  claim scale * push * (left + right) > 0
  claim (scale * drag * (left - right)).abs() * push <= scale * push * (left + right) * drag
}
