fn total_text(load: Load) -> Text {
  total = Resultant(load).total
  "({total.scaled.x}, {total.scaled.y}, {total.scaled.z}) / {total.unit}"
}

test "a load with no pushes is just its torque, which is 0 if it's left out" {
  expect total_text(Load {}) == "(0, 0, 0) / 1"
  expect total_text(Load { torque: Fraction(-5, 2) }) == "(0, 0, -5) / 2"
}

test "pushes add up, with their torques about the origin" {
  lift = Push { at: Point(Fraction(1, 2), Fraction(7)), x: Fraction(0), y: Fraction(2, 3) }
  shove = Push { at: Point(Fraction(9), Fraction(1, 5)), x: Fraction(5, 4), y: Fraction(-1, 6) }
  expect total_text(Load { pushes: [lift, shove], torque: Fraction(2) }) == "(15, 6, 7) / 12"
}

test "the total of many pushes stays in its lowest terms" {
  push = Push { at: Point(Fraction(1, 10), Fraction(0)), x: Fraction(0), y: Fraction(1, 100) }
  expect total_text(Load { pushes: List.filled(5_000, push) }) == "(0, 50, 5) / 1"
}
