// Common divisors of integers of any size.
part proofs/euclid

import big { Integer }

// In an `every` or an `any`, a plain Int would only cover 64 bits.
pub spec data Multiplier { value: Int }
pub spec data Multipliers { first: Int, second: Int }

pub spec fn divides(divisor: Int, number: Int) -> Bool {
  any times: Multiplier { times.value * divisor == number }
}

// Says that `sum` is a multiple of `a` plus a multiple of `b`. So whatever divides those divides
// it.
pub spec fn is_combination(sum: Int, a: Int, b: Int) -> Bool {
  any times: Multipliers { times.first * a + times.second * b == sum }
}

pub spec fn is_gcd(divisor: Int, a: Int, b: Int) -> Bool {
  divisor >= 0 and divides(divisor, a) and divides(divisor, b) and is_combination(divisor, a, b)
}

// Euclid's algorithm. The library has a gcd too, but that one isn't proved.
pub fn gcd(a: Integer, b: Integer) -> Integer {
  claim is_gcd(result.value(), a.value(), b.value())

  var larger = a.abs(), smaller = b.abs()
  proof signs_are_ignored(a.value(), b.value())
  loop {
    invariant larger.value() >= 0 and smaller.value() >= 0
    invariant has_gcd_of(larger.value(), smaller.value(), a.value(), b.value())

    if larger.to_int() is some(x) and smaller.to_int() is some(y) {
      return Integer.from_int(small_gcd(x, y))
    }

    division = larger.div_rem_floor(smaller) else {
      proof gcd_with_zero(larger.value())
      return larger
    }

    proof euclid_step(
      larger.value(),
      smaller.value(),
      division.quotient.value(),
      division.remainder.value(),
    )
    larger = replace(edit smaller, division.remainder)
  }
}

// The same in machine integers, which are far quicker.
fn small_gcd(a: Int, b: Int) -> Int {
  require a >= 0, b >= 0
  claim is_gcd(result, a, b)

  var larger = a, smaller = b
  while smaller > 0 {
    invariant larger >= 0 and smaller >= 0 and has_gcd_of(larger, smaller, a, b)

    proof euclid_step(larger, smaller, larger / smaller, larger % smaller)
    (larger, smaller) = (smaller, larger % smaller)
  }

  proof gcd_with_zero(larger)
  larger
}

// Says that the gcd of `x` and `y` is also that of `a` and `b`.
spec fn has_gcd_of(x: Int, y: Int, a: Int, b: Int) -> Bool {
  every divisor: Multiplier {
    if is_gcd(divisor.value, x, y) { is_gcd(divisor.value, a, b) }
  }
}

pub fn common_divisor(numbers: [Integer], another: Integer) -> Integer {
  claim divides(result.value(), another.value())
    and every number in numbers { divides(result.value(), number.value()) }

  var divisor = another.abs()
  proof gcd_with_zero(another.value())
  for done, number in numbers {
    invariant divides(divisor.value(), another.value())
      and every i in 0..done { divides(divisor.value(), numbers[i].value()) }

    spec before = divisor.value()
    if divisor.to_int() == 1 {
      prove every each in numbers { divides(1, each.value()) } by {
        divides_by(1, each.value(), Multiplier { value: each.value() })
      }

      break
    }

    if not number.is_zero() { divisor = gcd(divisor, number) }
    proof divides_by(before, 0, Multiplier { value: 0 })
    proof divides_through(divisor.value(), before, another.value())
    prove every i in 0..done { divides(divisor.value(), numbers[i].value()) } by {
      divides_through(divisor.value(), before, numbers[i].value())
    }
  }

  divisor
}

pub fn is_multiple(number: Integer, divisor: Integer) -> Bool {
  claim if divides(divisor.value(), number.value()) { result }

  division = number.div_rem_floor(divisor) else return number.is_zero()
  division.remainder.is_zero()
}

pub fn divide_exactly(number: Integer, divisor: Integer) -> Integer {
  claim result.value() * divisor.value() == number.value()

  division = number.div_rem_floor(divisor) else panic("the divisor is zero")
  if not division.remainder.is_zero() { panic("the division leaves a remainder") }
  division.quotient
}

test "it agrees with the library's gcd" (a: i128, b: i128, shared: i128) {
  (x, y) = (
    Integer.from_i128(a).mul(Integer.from_i128(shared)),
    Integer.from_i128(b).mul(Integer.from_i128(shared)),
  )
  expect gcd(x, y) == x.magnitude.gcd(y.magnitude).to_integer()
}
