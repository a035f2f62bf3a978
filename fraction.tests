type Denominator = i16 where it != 0

expect "{Fraction(6, -4)} {Fraction(-6, -3)} {Fraction(0, -7)}" == "-3/2 2 0"
expect "{Fraction(Int.min_value(), -1)}" == "9223372036854775808"

test "arithmetic follows the school rules" (a: i16, b: Denominator, c: i16, d: Denominator) {
  left = Fraction(a, b)
  right = Fraction(c, d)
  expect left.add(right) == Fraction(Int(a) * d + Int(c) * b, Int(b) * d)
  expect left.sub(right) == Fraction(Int(a) * d - Int(c) * b, Int(b) * d)
  expect left.mul(right) == Fraction(Int(a) * c, Int(b) * d)
  expect left.div(right) == if c == 0 { none } else { Fraction(Int(a) * d, Int(b) * c) }
  expect left.sign() == (Int(a) * b).sign()
  expect left.compare(right) == left.sub(right).sign()
}

test "what is printed reads back" (a: Int, b: Denominator) {
  expect Fraction.parse("{Fraction(a, b)}") == Fraction(a, b)
}

test "decimals are read exactly" {
  expect Fraction.parse("0.1") == Fraction(1, 10)
  expect Fraction.parse("-0.25") == Fraction(-1, 4)
  expect Fraction.parse("-.5") == Fraction(-1, 2)
  expect Fraction.parse("+12.") == Fraction(12)
}

test "text that isn't a fraction is refused" {
  text =
    each("", ".", "-", "1/0", "1/", "/2", "1/-2", "1/2/3", "1.5/2", ".-5", "1.2.3", " 1", "1e3")
  expect Fraction.parse(text) is none
}

test "the caller chooses how many digits are too many" {
  long = "7".repeat(5_001)
  expect Fraction.parse(long) is none
  expect Fraction.parse(long, max_digits: 5_001) is not none
}

test "a finite float survives a round trip" (number: F64) {
  expect Fraction.from_float(number)?.to_float() == if number.is_finite() { number } else { none }
}

test "floats are converted exactly, even the extreme ones" {
  expect Fraction.from_float(-0.375) == Fraction(-3, 8)
  expect Fraction.from_float(0.1) == Fraction(3602879701896397, 1 << 55)
  extreme = each(F64.max_value(), F64.from_bits(1))
  expect Fraction.from_float(extreme)?.to_float() == extreme
  expect Fraction.from_float(F64.infinity()) is none
}
