// Why dividing by the gcd gives lowest terms, and what follows from those.
part of fraction

proof fn lowest_terms(a: Int, b: Int, divisor: Int, top: Int, bottom: Int) {
  require divisor != 0, top * divisor == a, bottom * divisor == b
  require is_combination(max(divisor, -divisor), a, b)
  claim is_combination(1, top, bottom)

  sign = if divisor < 0 { -1 } else { 1 }
  prove every times: Multipliers {
    if times.first * a + times.second * b == max(divisor, -divisor) {
      is_combination(1, top, bottom)
    }
  } by {
    prove (times.first * top + times.second * bottom) * divisor == sign * divisor
    prove times.first * top + times.second * bottom == sign
    combines_by(1, top, bottom, Multipliers {
      first: sign * times.first,
      second: sign * times.second,
    })
  }
}

proof fn denominator_is_least(top: Int, bottom: Int, other_top: Int, other_bottom: Int) {
  require bottom > 0, other_bottom > 0, is_combination(1, top, bottom)
  require top * other_bottom == other_top * bottom
  claim bottom <= other_bottom

  // The other denominator is a multiple of this one.
  prove every times: Multipliers {
    if times.first * top + times.second * bottom == 1 { bottom <= other_bottom }
  } by {
    // Multiply that sum by `other_bottom`, and swap the equal cross products.
    prove (times.first * other_top + times.second * other_bottom) * bottom == other_bottom
  }
}

proof fn whole_in_lowest_terms(top: Int, bottom: Int) {
  require bottom > 0, is_combination(1, top, bottom)
  claim divides(bottom, top) == (bottom == 1)

  divides_by(1, top, Multiplier { value: top })
  prove every times: Multiplier {
    if times.value * bottom == top { bottom == 1 }
  } by {
    denominator_is_least(top, bottom, times.value, 1)
  }
}
