// Exact fractions of any size.

part proofs/fraction

import big { Integer }

// A fraction in its lowest terms, so `==` compares values.
pub type Fraction { pub readonly numerator: Integer, pub readonly denominator: Integer }
  claim @denominator.value() > 0

pub Fraction is Equal

// Prints as "3" or "-1/2", which `parse` reads back.
pub Fraction is Shown {
  fn text(self) -> Text {
    claim result.bytes
      == signed_decimal(@top())
        + if @bottom() == 1 { [] } else { ['/'] + signed_decimal(@bottom()) }

    if @denominator.to_int() == 1 { "{@numerator}" } else { "{@numerator}/{@denominator}" }
  }
}

// `Fraction(3)` is three, and `Fraction(1, 2)` is a half.
pub fn Fraction.new(numerator: Int, denominator: Int = 1) -> Fraction {
  require denominator != 0
  claim result.is_ratio(numerator, denominator)

  Fraction.ratio(Integer.from_int(numerator), Integer.from_int(denominator))
}

// The same as `new`, for numbers of any size.
pub fn Fraction.ratio(numerator: Integer, denominator: Integer) -> Fraction {
  require not denominator.is_zero()
  claim result.is_ratio(numerator.value(), denominator.value())

  common = numerator.magnitude.gcd(denominator.magnitude)
  divisor = Integer.from_sign_and_magnitude(denominator.negative, common)
  Fraction {
    numerator: divide_exactly(numerator, divisor),
    denominator: divide_exactly(denominator, divisor),
  }
}

internal fn divide_exactly(number: Integer, divisor: Integer) -> Integer {
  claim result.value() * divisor.value() == number.value() and divisor.value() != 0

  division = number.div_rem_truncated(divisor) else panic("a common divisor isn't zero")
  if not division.remainder.is_zero() { panic("a common divisor leaves no remainder") }
  division.quotient
}

// Reads a whole number, a decimal or a ratio, such as "-3", "0.25" or "1/3", with no rounding. The
// first two may have an exponent, as in "6.1E-17". Returns none for anything else, or if a number
// has too many digits, or would have when written out.
pub fn Fraction.parse(text: Str, max_digits: Size = big.max_decimal_digits) -> Fraction? {
  if text.cut('/') is (above, some(below)) {
    denominator = (try big.Nat.parse_decimal(below, max_digits)).to_integer()
    if denominator.is_zero() { return none }
    return Fraction.ratio(try Integer.parse_decimal(above, max_digits), denominator)
  }

  (decimal, exponent) = text.cut(if text.has('E') { 'E' } else { 'e' })
  (whole, after_point) = decimal.cut('.')
  places = after_point else ""
  if not places.bytes.all(byte => byte.is_digit()) { return none }
  digits = try Integer.parse_decimal("{whole}{places}", max_digits)
  if exponent is some(power) { return with_exponent(digits, places.size, power, max_digits) }
  Fraction.ratio(digits, ten_to_the(places.size))
}

// The digits, of which the last `places` come after the point, times ten to the exponent.
fn with_exponent(digits: Integer, places: Size, exponent: Str, max_digits: Size) -> Fraction? {
  unsigned = exponent.strip_prefix("-") else exponent.trim_prefix("+")
  if unsigned.is_empty() or not unsigned.bytes.all(byte => byte.is_digit()) { return none }
  if digits.is_zero() { return Fraction(0) }

  // The digits are counted first, since a short text can stand for a billion of them.
  shift = i128(try exponent.to_int()) - places
  written = digits.magnitude.decimal()
  last_zeros = written.size - written.trim_chars("0").size
  (before_point, after_point) = (max(written.size + shift, 1), max(-shift - last_zeros, 0))
  if before_point + after_point > max_digits { return none }
  Fraction.ratio(digits.mul(ten_to_the(Size(max(shift, 0)))), ten_to_the(Size(max(-shift, 0))))
}

fn ten_to_the(power: Size) -> Integer { Integer.from_int(10).pow(power) }

// Returns the float's exact value, or none for an infinity or NaN. The float 0.1 isn't quite a
// tenth, so use `parse` for a number that a person wrote.
pub fn Fraction.from_float(number: F64) -> Fraction? {
  (mantissa, exponent) = number.frexp()

  // A mantissa has 53 bits, so this is a whole number.
  digits = try Integer.from_float(mantissa * F64(1 << 53))
  shift = exponent - 53
  one = Integer.from_int(1)
  if shift >= 0 {
    Fraction.ratio(digits.shl(shift), one)
  } else {
    Fraction.ratio(digits, one.shl(-shift))
  }
}

// Returns the nearest float, or none if the fraction is too large for one.
pub fn Fraction.to_float(self) -> F64? { @numerator.divide_to_float(@denominator) }

// Returns -1, 0 or 1, as the fraction is negative, zero or positive.
pub fn Fraction.sign(self) -> Int {
  claim result == @top().sign()

  @numerator.sign()
}

// Returns -1, 0 or 1, as this fraction is less than, equal to or greater than the other.
pub fn Fraction.compare(self, other: Fraction) -> Int {
  claim result == (@top() * other.bottom() - other.top() * @bottom()).sign()

  @numerator.mul(other.denominator).compare(other.numerator.mul(@denominator))
}

pub fn Fraction.neg(self) -> Fraction {
  claim result.top() == -@top() and result.bottom() == @bottom()

  Fraction { numerator: @numerator.neg(), denominator: @denominator }
}

pub fn Fraction.add(self, other: Fraction) -> Fraction {
  claim result.is_ratio(
    @top() * other.bottom() + other.top() * @bottom(),
    @bottom() * other.bottom(),
  )

  numerator = @numerator.mul(other.denominator).add(other.numerator.mul(@denominator))
  Fraction.ratio(numerator, @denominator.mul(other.denominator))
}

pub fn Fraction.sub(self, other: Fraction) -> Fraction {
  claim result.is_ratio(
    @top() * other.bottom() - other.top() * @bottom(),
    @bottom() * other.bottom(),
  )

  @add(other.neg())
}

pub fn Fraction.mul(self, other: Fraction) -> Fraction {
  claim result.is_ratio(@top() * other.top(), @bottom() * other.bottom())

  Fraction.ratio(@numerator.mul(other.numerator), @denominator.mul(other.denominator))
}

// Returns none if the divisor is zero.
pub fn Fraction.div(self, divisor: Fraction) -> Fraction? {
  claim (result is none) == (divisor.top() == 0)
  claim if result is some(quotient) {
    quotient.is_ratio(@top() * divisor.bottom(), @bottom() * divisor.top())
  }

  if divisor.numerator.is_zero() { return none }
  Fraction.ratio(@numerator.mul(divisor.denominator), @denominator.mul(divisor.numerator))
}

// Whether the fraction equals `above` divided by `below`.
pub spec fn Fraction.is_ratio(self, above: Int, below: Int) -> Bool {
  @numerator.value() * below == above * @denominator.value()
}

// The numerator and the denominator, as the plain numbers that a claim works with.
internal spec fn Fraction.top(self) -> Int { @numerator.value() }

internal spec fn Fraction.bottom(self) -> Int { @denominator.value() }
