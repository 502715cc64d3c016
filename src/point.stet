// The terms in which the claims speak of solutions. Nothing here is built.
import big { Integer }

// A rational number for each unknown, all over one denominator.
pub spec data Point { numerators: List<Int>, denominator: Int } where denominator > 0

pub spec fn Point.at(self, unknown: Int) -> Int { @numerators.get(unknown) else 0 }

// The sum of each unknown's numerator times its factor.
pub spec fn Point.weighted(self, factors: [Integer]) -> Int {
  if factors.size == 0 { return 0 }
  last = factors.size - 1
  @weighted(factors[..last]) + factors[last].value() * @at(last)
}

pub proof fn weighted_combination(
  point: Point,
  a: [Integer],
  keep: Int,
  b: [Integer],
  drop: Int,
  combined: [Integer],
) {
  require a.size == combined.size, b.size == combined.size
  require every i in 0..a.size {
    combined[i].value() == a[i].value() * keep - b[i].value() * drop
  }

  claim point.weighted(combined) == point.weighted(a) * keep - point.weighted(b) * drop

  if a.size > 0 {
    last = a.size - 1
    weighted_combination(point, a[..last], keep, b[..last], drop, combined[..last])
  }
}

pub proof fn weighted_single(point: Point, factors: [Integer], unknown: Int) {
  require 0 <= unknown < factors.size
  require every i, factor in factors { i == unknown or factor.value() == 0 }
  claim point.weighted(factors) == factors[unknown].value() * point.at(unknown)

  last = factors.size - 1
  if unknown < last { weighted_single(point, factors[..last], unknown) }
}

pub proof fn weighted_increment(point: Point, before: [Integer], after: [Integer], unknown: Int) {
  require before.size == after.size
  require every i in 0..after.size {
    after[i].value() == before[i].value() + if i == unknown { 1 } else { 0 }
  }

  claim point.weighted(after)
    == point.weighted(before) + if 0 <= unknown < after.size { point.at(unknown) } else { 0 }

  if after.size > 0 {
    last = after.size - 1
    weighted_increment(point, before[..last], after[..last], unknown)
  }
}
