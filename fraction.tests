type Denominator = i16 where it != 0

expect "{Fraction(6, -4)} {Fraction(-6, -3)} {Fraction(0, -7)}" == "-3/2 2 0"
expect "{Fraction(Int.min_value(), -1)}" == "9223372036854775808"

test "arithmetic follows the school rules" (a: i16, b: Denominator, c: i16, d: Denominator) {
  left = Fraction(a, b)
  right = Fraction(c, d)
  expect left.add(right) == Fraction(Int(a) * d + Int(c) * b, Int(b) * d)
  expect left.sub(right) == Fraction(Int(a) * d - Int(c) * b, Int(b) * d)
  expect left.mul(right) == Fraction(Int(a) * c, Int(b) * d)
  expect left.div(right) == if c == 0 { none } else { Fraction(Int(a) * d, Int(b) * c) }
  expect left.sign() == (Int(a) * b).sign()
  expect left.compare(right) == left.sub(right).sign()
}

test "what is printed reads back" (a: Int, b: Denominator) {
  expect Fraction.parse("{Fraction(a, b)}") == Fraction(a, b)
}

test "decimals are read exactly" {
  expect Fraction.parse("0.1") == Fraction(1, 10)
  expect Fraction.parse("-0.25") == Fraction(-1, 4)
  expect Fraction.parse("-.5") == Fraction(-1, 2)
  expect Fraction.parse("+12.") == Fraction(12)
}

test "text that isn't a fraction is refused" {
  text = each("", ".", "-", "1/0", "1/", "/2", "1/-2", "1/2/3", "1.5/2", ".-5", "1.2.3", " 1")
  expect Fraction.parse(text) is none
}

test "exponents are read exactly" {
  expect Fraction.parse("1e-3") == Fraction(1, 1_000)
  expect Fraction.parse("6.1E-17") == Fraction(61, 1_000_000_000_000_000_000)
  expect Fraction.parse("-2.5e+2") == Fraction(-250)
  expect Fraction.parse(".5e1") == Fraction(5)
  expect Fraction.parse(each("1e3", "+1.E3", "1e000000000000000000000003")) == Fraction(1_000)
  expect Fraction.parse(each("0e0", "-0.0e-7", "0e99999999999999999999")) == Fraction(0)
}

test "a bad exponent is refused, and so is any exponent in a ratio" {
  text = each(
    "1e",
    "e3",
    ".e3",
    "-e3",
    "1e+",
    "1e1.5",
    "1e2/3",
    "1/2e3",
    "1e+-3",
    "1e-+3",
    "1e2e3",
    "1E2e3",
    "1e2E3",
    "1e 3",
    "1e3 ",
    "1e1_0",
    "0e",
    "0e-",
    "0ex",
  )
  expect Fraction.parse(text) is none
}

test "a number that would be too long when written out is refused at once" {
  expect Fraction.parse(each("1e4999", "1e-4999", "0.001e5002", "1000e-5002")) is not none
  text = each(
    "1e5000",
    "1e-5000",
    "1e999999999",
    "1e-999999999",
    "1e9223372036854775807",
    "1.5e-9223372036854775808",
    "1e99999999999999999999",
  )
  expect Fraction.parse(text) is none
}

test "an exponent only moves the point" (digits: u16, places: u8, exponent: i8) {
  // The point is moved along a row of digits that has plenty of zeros at each end.
  padding = "0".repeat(400)
  row = "{padding}{digits}{padding}"
  (end, point) = (row.size - 400, row.size - 400 - places % 8)
  text = "{row[min(400, point)..point]}.{row[point..end]}e{exponent}"
  moved = "{row[..point + exponent]}.{row[point + exponent..]}"
  trimmed = moved.trim_chars("0")
  plain = if trimmed.starts_with(".") { "0{trimmed}" } else { "{trimmed}" }
  expect Fraction.parse(text) is some(number) and Fraction.parse(plain) == number

  // It's within a limit just when it's within it both as given and as written out.
  most = max(plain.size - 1, end - min(400, point))
  expect Fraction.parse(text, max_digits: most) is not none
  expect Fraction.parse(text, max_digits: most - 1) is none
}

test "the caller chooses how many digits are too many" {
  long = "7".repeat(5_001)
  expect Fraction.parse(long) is none
  expect Fraction.parse(long, max_digits: 5_001) is not none
}

test "a finite float survives a round trip" (number: F64) {
  expect Fraction.from_float(number)?.to_float() == if number.is_finite() { number } else { none }
}

test "floats are converted exactly, even the extreme ones" {
  expect Fraction.from_float(-0.375) == Fraction(-3, 8)
  expect Fraction.from_float(0.1) == Fraction(3602879701896397, 1 << 55)
  extreme = each(F64.max_value(), F64.from_bits(1))
  expect Fraction.from_float(extreme)?.to_float() == extreme
  expect Fraction.from_float(F64.infinity()) is none
}
