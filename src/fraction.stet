// Exact fractions of any size. A few shapes can force thirds, or numbers far larger than any that
// was typed, so nothing here rounds or overflows.
import big { Integer }

// It's kept in lowest terms, so `==` compares values.
pub type Fraction { pub readonly numerator: Integer, pub readonly denominator: Integer }
  claim @denominator.value() > 0

// Says whether it has the value `numerator / denominator`.
pub spec fn Fraction.equals(self, numerator: Int, denominator: Int) -> Bool {
  @numerator.value() * denominator == numerator * @denominator.value()
}

pub fn Fraction.new(numerator: Integer, denominator: Integer) -> Fraction {
  require not denominator.is_zero()
  claim result.equals(numerator.value(), denominator.value())

  divisor = gcd(numerator, denominator).mul_int(denominator.sign())
  Fraction {
    numerator: divide_exactly(numerator, divisor),
    denominator: divide_exactly(denominator, divisor),
  }
}

pub fn Fraction.of(number: Int) -> Fraction {
  Fraction { numerator: Integer.from_int(number), denominator: Integer.from_int(1) }
}

pub fn Fraction.is_integer(self) -> Bool { @denominator.to_int() == 1 }

pub fn Fraction.divided_by(self, other: Fraction) -> Fraction {
  Fraction(@numerator.mul(other.denominator), @denominator.mul(other.numerator))
}

pub fn Fraction.abs(self) -> Fraction { Fraction { ..self, numerator: @numerator.abs() } }

pub fn Fraction.is_negative(self) -> Bool { @numerator.negative }

// Returns none unless it's an integer that fits.
pub fn Fraction.to_int(self) -> Int? {
  if @is_integer() { @numerator.to_int() } else { none }
}

pub Fraction is Shown {
  fn text(self) -> Text {
    if @is_integer() { @numerator.decimal() } else { "{@numerator}/{@denominator}" }
  }
}

pub fn gcd(a: Integer, b: Integer) -> Integer { a.magnitude.gcd(b.magnitude).to_integer() }

pub fn divide_exactly(number: Integer, divisor: Integer) -> Integer {
  claim result.value() * divisor.value() == number.value()

  division = number.div_rem_floor(divisor) else panic("the divisor is zero")
  if not division.remainder.is_zero() { panic("the division leaves a remainder") }
  division.quotient
}

test "a fraction is shown in lowest terms, with its sign in front" {
  for (numerator, denominator, shown) in [
    (6, 4, "3/2"),
    (6, -4, "-3/2"),
    (-6, -2, "3"),
    (0, -5, "0"),
  ] {
    expect "{Fraction(Integer.from_int(numerator), Integer.from_int(denominator))}" == shown
  }
}
