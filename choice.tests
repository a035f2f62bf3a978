import random
import ./fraction { Fraction }
import ./pins as package
import ./tests/helpers/drawn { contact_of, is_in_cone, point_of }
import ./tests/helpers/model

test "the candidate that an escape presses into fastest is the only pick, if it's enough" {
  var rng = random.new(9), contested = 0
  for _ in 0..2_000 {
    corners = model.random_polygon(edit rng)
    fixed = model.random_touches(edit rng, corners, 4)
    candidates = model.random_touches(edit rng, corners, 12)
    shape = Shape(corners.map(point_of))

    // This is the escape that `choose` blocks first. `check` may show a better one.
    placed = contact.place(shape, fixed.map(contact_of), :contact)
    motion = Motion.from_scaled(escape_from(placed) else continue)

    var blockers = List<(Size, Fraction)>()
    for at, touch in candidates {
      (x, y) = motion.velocity_at(point_of(touch.at))
      if not is_in_cone(corners, touch, x, y, :velocity) {
        blockers.push((at, drawn.pressing(corners, touch, motion)))
      }
    }

    blockers.sort_with((a, b) => a.1.compare(b.1) > 0)
    (fastest, _) = blockers.first() else continue
    if not model.holds(corners, fixed + [candidates[fastest]]) { continue }
    expect package.choose(shape, fixed.map(contact_of), candidates.map(contact_of))
        is :held(chosen, _)
      and chosen == [fastest]
    if blockers.size > 1 { contested += 1 }
  }

  expect contested > 200
}
