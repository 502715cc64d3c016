// Exact fractions of any size. A few shapes can force thirds, or numbers far larger than any that
// was typed, so nothing here rounds or overflows.
part proofs/lowest_terms

import big { Integer }
import ./divisors {
  Multiplier, Multipliers, combines_by, divide_exactly, divides, divides_by, divides_combination,
  gcd, is_combination,
}

// It's kept in lowest terms, so `==` compares values.
pub type Fraction { pub readonly numerator: Integer, pub readonly denominator: Integer }
  claim @denominator.value() > 0
  // No number above 1 divides both.
  claim is_combination(1, @numerator.value(), @denominator.value())

// Says whether it has the value `numerator / denominator`.
pub spec fn Fraction.equals(self, numerator: Int, denominator: Int) -> Bool {
  @numerator.value() * denominator == numerator * @denominator.value()
}

pub fn Fraction.new(numerator: Integer, denominator: Integer) -> Fraction {
  require not denominator.is_zero()
  claim result.equals(numerator.value(), denominator.value())

  divisor = gcd(numerator, denominator).mul_int(denominator.sign())
  top = divide_exactly(numerator, divisor)
  bottom = divide_exactly(denominator, divisor)
  proof lowest_terms(
    numerator.value(),
    denominator.value(),
    divisor.value(),
    top.value(),
    bottom.value(),
  )
  Fraction { numerator: top, denominator: bottom }
}

pub fn Fraction.of(number: Int) -> Fraction {
  proof combines_by(1, number, 1, Multipliers { first: 0, second: 1 })
  Fraction { numerator: Integer.from_int(number), denominator: Integer.from_int(1) }
}

pub fn Fraction.is_integer(self) -> Bool {
  claim result == divides(@denominator.value(), @numerator.value())

  proof whole_in_lowest_terms(@numerator.value(), @denominator.value())
  @denominator.to_int() == 1
}

pub spec fn Fraction.is_sum_of(self, first: Fraction, second: Fraction) -> Bool {
  @equals(
    first.numerator.value() * second.denominator.value()
      + second.numerator.value() * first.denominator.value(),
    first.denominator.value() * second.denominator.value(),
  )
}

// Over one denominator, it's the numerators that add up.
pub proof fn Fraction.adds_over(
  self,
  other: Fraction,
  sum: Fraction,
  first: Int,
  second: Int,
  denominator: Int,
) {
  require sum.is_sum_of(self, other)
  claim if @equals(first, denominator) and other.equals(second, denominator) {
    sum.equals(first + second, denominator)
  }

  if @equals(first, denominator) and other.equals(second, denominator) {
    (a, b) = (@numerator.value(), @denominator.value())
    (c, d) = (other.numerator.value(), other.denominator.value())
    (top, bottom) = (sum.numerator.value(), sum.denominator.value())

    // Both sides are multiplied by the two denominators, which then cancel.
    prove (top * denominator) * (b * d) == ((first + second) * bottom) * (b * d)
  }
}

pub fn Fraction.plus(self, other: Fraction) -> Fraction {
  claim result.is_sum_of(self, other)

  Fraction(
    @numerator.mul(other.denominator).add(other.numerator.mul(@denominator)),
    @denominator.mul(other.denominator),
  )
}

pub fn Fraction.divided_by(self, other: Fraction) -> Fraction {
  Fraction(@numerator.mul(other.denominator), @denominator.mul(other.numerator))
}

pub fn Fraction.abs(self) -> Fraction { Fraction(@numerator.abs(), @denominator) }

pub fn Fraction.is_negative(self) -> Bool {
  claim result == (@numerator.value() < 0)

  @numerator.sign() < 0
}

// Returns none unless it's an integer that fits.
pub fn Fraction.to_int(self) -> Int? {
  claim if result is some(number) { @numerator.value() == number and @denominator.value() == 1 }

  if @is_integer() { @numerator.to_int() } else { none }
}

pub Fraction is Shown {
  fn text(self) -> Text {
    if @is_integer() { @numerator.decimal() } else { "{@numerator}/{@denominator}" }
  }
}

// Two fractions are `==` exactly when they have the same value.
pub proof fn Fraction.equals_by_value(self, other: Fraction) {
  claim (self == other) == @equals(other.numerator.value(), other.denominator.value())

  @numerator.equals_by_value(other.numerator)
  @denominator.equals_by_value(other.denominator)

  // Each denominator is the least that the value can have, so they're the same.
  if @equals(other.numerator.value(), other.denominator.value()) {
    denominator_is_least(
      @numerator.value(),
      @denominator.value(),
      other.numerator.value(),
      other.denominator.value(),
    )
    denominator_is_least(
      other.numerator.value(),
      other.denominator.value(),
      @numerator.value(),
      @denominator.value(),
    )
  }
}

test "a fraction is shown in lowest terms, with its sign in front" {
  for (numerator, denominator, shown) in [
    (6, 4, "3/2"),
    (6, -4, "-3/2"),
    (-6, -2, "3"),
    (0, -5, "0"),
  ] {
    expect "{Fraction(Integer.from_int(numerator), Integer.from_int(denominator))}" == shown
  }
}
