// The terms in which the claims speak of solutions. Nothing here is built.
import big { Integer }

// A rational number for each unknown, all over one denominator.
pub spec data Point { numerators: List<Int>, denominator: Int } where denominator > 0

pub spec fn Point.at(self, unknown: Int) -> Int { @numerators.get(unknown) else 0 }

pub spec fn Point.agrees(self, other: Point, unknown: Int) -> Bool {
  @at(unknown) * other.denominator == other.at(unknown) * @denominator
}

// The sum of each unknown's numerator times its factor.
pub spec fn Point.weighted(self, factors: [Integer]) -> Int {
  if factors.size == 0 { return 0 }
  last = factors.size - 1
  @weighted(factors[..last]) + factors[last].value() * @at(last)
}

pub proof fn weighted_combination(
  point: Point,
  a: [Integer],
  keep: Int,
  b: [Integer],
  drop: Int,
  combined: [Integer],
) {
  require a.size == combined.size, b.size == combined.size
  require every i in 0..a.size {
    combined[i].value() == a[i].value() * keep - b[i].value() * drop
  }

  claim point.weighted(combined) == point.weighted(a) * keep - point.weighted(b) * drop

  if a.size > 0 {
    last = a.size - 1
    weighted_combination(point, a[..last], keep, b[..last], drop, combined[..last])
  }
}

pub proof fn weighted_single(point: Point, factors: [Integer], unknown: Int) {
  require 0 <= unknown < factors.size
  require every i, factor in factors { i == unknown or factor.value() == 0 }
  claim point.weighted(factors) == factors[unknown].value() * point.at(unknown)

  last = factors.size - 1
  if unknown < last { weighted_single(point, factors[..last], unknown) }
}

pub proof fn weighted_prefix(point: Point, factors: [Integer], size: Int) {
  require 0 <= size <= factors.size, every i in size..factors.size { factors[i].value() == 0 }
  claim point.weighted(factors) == point.weighted(factors[..size])

  if size < factors.size { weighted_prefix(point, factors[..factors.size - 1], size) }
}

pub proof fn weighted_increment(point: Point, before: [Integer], after: [Integer], unknown: Int) {
  require before.size == after.size
  require every i in 0..after.size {
    after[i].value() == before[i].value() + if i == unknown { 1 } else { 0 }
  }

  claim point.weighted(after)
    == point.weighted(before) + if 0 <= unknown < after.size { point.at(unknown) } else { 0 }

  if after.size > 0 {
    last = after.size - 1
    weighted_increment(point, before[..last], after[..last], unknown)
  }
}

pub proof fn weighted_pair(point: Point, factors: [Integer], first: Int, second: Int) {
  require 0 <= first, 0 <= second, first != second
  require every i, factor in factors {
    i == first or i == second or factor.value() == 0 or point.at(i) == 0
  }

  claim point.weighted(factors)
    == (if first < factors.size { factors[first].value() * point.at(first) } else { 0 })
      + (if second < factors.size { factors[second].value() * point.at(second) } else { 0 })

  if factors.size > 0 {
    weighted_pair(point, factors[..factors.size - 1], first, second)
  }
}

// Returns the first `size` unknowns, with `amount / (scale * denominator)` added to one of them.
pub spec fn Point.moved(self, size: Int, unknown: Int, amount: Int, scale: Int) -> Point {
  require scale > 0
  claim result.denominator == @denominator * scale
  claim every i in 0..size {
    result.at(i) == @at(i) * scale + if i == unknown { amount } else { 0 }
  }

  Point {
    numerators: range_list(0, size)
      .map(i => @at(i) * scale + if i == unknown { amount } else { 0 }),
    denominator: @denominator * scale,
  }
}

pub proof fn weighted_move(
  before: Point,
  after: Point,
  factors: [Integer],
  unknown: Int,
  amount: Int,
  scale: Int,
) {
  require every i in 0..factors.size {
    after.at(i) == before.at(i) * scale + if i == unknown { amount } else { 0 }
  }

  claim after.weighted(factors)
    == before.weighted(factors) * scale
      + if 0 <= unknown < factors.size { factors[unknown].value() * amount } else { 0 }

  if factors.size > 0 {
    weighted_move(before, after, factors[..factors.size - 1], unknown, amount, scale)
  }
}

// Says that the list has each number from 0 up to `count`, once.
pub spec fn is_ordering(order: [Size], count: Int) -> Bool {
  order.all_distinct(each => each)
    and (every each in order { each < count })
    and every each in 0..count {
      any other in order { other == each }
    }
}

pub spec fn Point.renumbered(self, order: [Size]) -> Point {
  claim result.denominator == @denominator
    and every i, unknown in order { result.at(i) == @at(unknown) }

  Point { numerators: order.map(unknown => @at(unknown)), denominator: @denominator }
}

pub proof fn weighted_renumbering(
  point: Point,
  factors: [Integer],
  order: [Size],
  moved: [Integer],
) {
  require is_ordering(order, factors.size), moved.size == order.size
  require every i, unknown in order { moved[i] == factors[unknown] }
  claim point.renumbered(order).weighted(moved) == point.weighted(factors)

  weighted_in_any_order(point, factors, order)
  prove every size in 0..=order.size {
    point.renumbered(order).weighted(moved[..size])
      == order[..size].sum(unknown => term(point, factors, unknown))
  }
}

spec fn term(point: Point, factors: [Integer], unknown: Int) -> Int {
  if 0 <= unknown < factors.size { factors[unknown].value() * point.at(unknown) } else { 0 }
}

proof fn weighted_in_any_order(point: Point, factors: [Integer], order: [Size]) {
  require is_ordering(order, factors.size)
  claim point.weighted(factors) == order.sum(unknown => term(point, factors, unknown))
  decreases factors.size

  last = factors.size - 1
  if order.find_where(unknown => unknown == last) is some(at) {
    weighted_in_any_order(point, factors[..last], order.without(at))
    sum_same(
      order.without(at),
      unknown => term(point, factors[..last], unknown),
      unknown => term(point, factors, unknown),
    )
  }
}
