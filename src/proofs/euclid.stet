// Facts about divisors, and why Euclid's algorithm finds the greatest.
part of divisors

pub proof fn divides_by(divisor: Int, number: Int, times: Multiplier) {
  require times.value * divisor == number
  claim divides(divisor, number)
}

pub proof fn combines_by(sum: Int, a: Int, b: Int, times: Multipliers) {
  require times.first * a + times.second * b == sum
  claim is_combination(sum, a, b)
}

pub proof fn divides_combination(divisor: Int, a: Int, b: Int, first: Int, second: Int) {
  require divides(divisor, a), divides(divisor, b)
  claim divides(divisor, first * a + second * b)

  prove every x: Multiplier {
    every y: Multiplier {
      if x.value * divisor == a and y.value * divisor == b {
        divides(divisor, first * a + second * b)
      }
    }
  } by {
    divides_by(divisor, first * a + second * b, Multiplier {
      value: first * x.value + second * y.value,
    })
  }
}

proof fn divides_through(divisor: Int, middle: Int, number: Int) {
  require divisor == middle or divides(divisor, middle), divides(middle, number)
  claim divides(divisor, number)

  prove every times: Multiplier {
    if divisor != middle and times.value * middle == number { divides(divisor, number) }
  } by {
    divides_combination(divisor, middle, middle, times.value, 0)
  }
}

proof fn gcd_with_zero(a: Int) {
  claim is_gcd(max(a, -a), a, 0)

  sign = if a < 0 { -1 } else { 1 }
  divides_by(max(a, -a), a, Multiplier { value: sign })
  divides_by(max(a, -a), 0, Multiplier { value: 0 })
  combines_by(max(a, -a), a, 0, Multipliers { first: sign, second: 0 })
}

proof fn signs_are_ignored(a: Int, b: Int) {
  claim every divisor: Multiplier {
    if is_gcd(divisor.value, max(a, -a), max(b, -b)) { is_gcd(divisor.value, a, b) }
  } by {
    (sign_a, sign_b) = (if a < 0 { -1 } else { 1 }, if b < 0 { -1 } else { 1 })
    divides_combination(divisor.value, max(a, -a), max(b, -b), sign_a, 0)
    divides_combination(divisor.value, max(a, -a), max(b, -b), 0, sign_b)
    prove every times: Multipliers {
      if times.first * max(a, -a) + times.second * max(b, -b) == divisor.value {
        is_combination(divisor.value, a, b)
      }
    } by {
      combines_by(divisor.value, a, b, Multipliers {
        first: sign_a * times.first,
        second: sign_b * times.second,
      })
    }
  }
}

proof fn euclid_step(a: Int, b: Int, quotient: Int, remainder: Int) {
  require quotient * b + remainder == a
  claim every divisor: Multiplier {
    if is_gcd(divisor.value, b, remainder) { is_gcd(divisor.value, a, b) }
  } by {
    divides_combination(divisor.value, b, remainder, quotient, 1)
    prove every times: Multipliers {
      if times.first * b + times.second * remainder == divisor.value {
        is_combination(divisor.value, a, b)
      }
    } by {
      combines_by(divisor.value, a, b, Multipliers {
        first: times.second,
        second: times.first - times.second * quotient,
      })
    }
  }
}
