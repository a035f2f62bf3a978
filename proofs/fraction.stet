// Carries ratios that aren't in their lowest terms through the arithmetic of fractions.

part of fraction

internal proof fn same_ratio(fraction: Fraction, a: Int, b: Int, c: Int, d: Int) {
  require fraction.is_ratio(a, b), b != 0, a * d == c * b
  claim fraction.is_ratio(c, d)
}

internal proof fn equal_ratios(fraction: Fraction, a: Int, b: Int, c: Int, d: Int) {
  require fraction.is_ratio(a, b), fraction.is_ratio(c, d)
  claim a * d == c * b
}

internal proof fn ratio_keeps_sign(fraction: Fraction, above: Int, below: Int) {
  require fraction.is_ratio(above, below), below > 0
  claim fraction.top().sign() == above.sign()
}

internal proof fn ratios_add(left: Fraction, a: Int, right: Fraction, c: Int, unit: Int) {
  require left.is_ratio(a, unit), right.is_ratio(c, unit)
  claim if left.add(right) returns sum { sum.is_ratio(a + c, unit) }

  if left.add(right) returns sum {
    above = left.top() * right.bottom() + right.top() * left.bottom()
    same_ratio(sum, above, left.bottom() * right.bottom(), a + c, unit)
  }
}

internal proof fn ratios_subtract(left: Fraction, a: Int, right: Fraction, c: Int, unit: Int) {
  require left.is_ratio(a, unit), right.is_ratio(c, unit)
  claim if left.sub(right) returns difference { difference.is_ratio(a - c, unit) }

  if left.sub(right) returns difference {
    above = left.top() * right.bottom() - right.top() * left.bottom()
    same_ratio(difference, above, left.bottom() * right.bottom(), a - c, unit)
  }
}

internal proof fn ratios_multiply(left: Fraction, a: Int, b: Int, right: Fraction, c: Int, d: Int) {
  require left.is_ratio(a, b), right.is_ratio(c, d)
  claim if left.mul(right) returns product { product.is_ratio(a * c, b * d) }

  if left.mul(right) returns product {
    above = left.top() * right.top()
    same_ratio(product, above, left.bottom() * right.bottom(), a * c, b * d)
  }
}

internal proof fn ratios_divide(left: Fraction, a: Int, right: Fraction, c: Int, unit: Int) {
  require left.is_ratio(a, unit), right.is_ratio(c, unit), unit != 0
  claim if left.div(right) returns some(quotient) { quotient.is_ratio(a, c) }

  if left.div(right) returns some(quotient) {
    above = left.top() * right.bottom()
    below = left.bottom() * right.top()
    same_ratio(quotient, above, below, a, c)
  }
}
