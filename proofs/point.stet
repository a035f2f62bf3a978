// Carries a mix of two coordinates over to the points' own denominators.

part of point

// Whether `mix` is `from` times one minus the share, plus `to` times the share.
spec fn is_mix(mix: Fraction, from: Fraction, to: Fraction, share: Fraction) -> Bool {
  rest = share.bottom() - share.top()
  mix.is_ratio(
    from.top() * to.bottom() * rest + to.top() * from.bottom() * share.top(),
    from.bottom() * to.bottom() * share.bottom(),
  )
}

// A coordinate, as a fraction and as the two numbers that its point keeps.
spec data Coordinate { fraction: Fraction, above: Int, below: Int }

spec fn Coordinate.is_valid(self) -> Bool { @fraction.is_ratio(@above, @below) }

proof fn mix_is_part_way(mix: Coordinate, from: Coordinate, to: Coordinate, share: Fraction) {
  require mix.is_valid(), from.is_valid(), to.is_valid()
  require is_mix(mix.fraction, from.fraction, to.fraction, share)
  claim (mix.above * from.below - from.above * mix.below) * to.below * share.bottom()
    == (to.above * from.below - from.above * to.below) * mix.below * share.top()

  (start, end, rest) = (from.fraction, to.fraction, share.bottom() - share.top())
  above = from.above * to.below * rest + to.above * from.below * share.top()
  below = from.below * to.below * share.bottom()
  fraction.same_ratio(
    mix.fraction,
    start.top() * end.bottom() * rest + end.top() * start.bottom() * share.top(),
    start.bottom() * end.bottom() * share.bottom(),
    above,
    below,
  )
  fraction.equal_ratios(mix.fraction, above, below, mix.above, mix.below)
}
