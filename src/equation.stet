// Linear equations with whole factors, over unknowns that are numbered from 0.
import big { Integer }
import ./divisors { common_divisor, divide_exactly }
import ./point { Point, weighted_combination, weighted_increment, weighted_single }

// It says that the unknowns, each multiplied by its factor, add up to the constant. The functions
// here return equations in lowest terms.
pub data Equation { factors: List<Integer>, constant: Integer }

pub spec fn Equation.holds(self, point: Point) -> Bool {
  point.weighted(@factors) == @constant.value() * point.denominator
}

// Returns the equation "`unknown` is `value`".
pub fn Equation.fixing(unknown_count: Size, unknown: Size, value: Int) -> Equation {
  claim result.factors.size == unknown_count and unknown < unknown_count
  claim every point: Point {
    result.holds(point) == (point.at(unknown) == value * point.denominator)
  } by {
    weighted_single(point, result.factors, unknown)
  }

  var factors = List.filled(unknown_count, Integer.from_int(0))
  factors[unknown] = Integer.from_int(1)
  Equation { factors, constant: Integer.from_int(value) }
}

// Returns the equation "`parts` add up to `total`".
pub fn Equation.summing(unknown_count: Size, parts: [Size], total: Size) -> Equation {
  claim result.factors.size == unknown_count
  claim every point: Point {
    result.holds(point) == (parts.sum(part => point.at(part)) == point.at(total))
  }

  var factors = List.filled(unknown_count, Integer.from_int(0))
  factors[total] = Integer.from_int(-1)
  prove every point: Point { point.weighted(factors) == -point.at(total) } by {
    weighted_single(point, factors, total)
  }

  for done, part in parts {
    invariant factors.size == unknown_count
    invariant every point: Point {
      point.weighted(factors) == parts[..done].sum(each => point.at(each)) - point.at(total)
    }

    spec before = factors
    factors[part] = factors[part].add_int(1)
    prove every point: Point {
      point.weighted(factors) == point.weighted(before) + point.at(part)
    } by {
      weighted_increment(point, before, factors, part)
    }
  }

  Equation { factors, constant: Integer.from_int(0) }
}

pub fn Equation.mentions(self, unknown: Size) -> Bool { not @factors[unknown].is_zero() }

// Returns an equation that doesn't mention `unknown`, and says the same wherever `other` holds.
pub fn Equation.eliminate(self, unknown: Size, other: Equation) -> Equation {
  require other.factors.size == @factors.size, other.mentions(unknown)
  claim result.factors.size == @factors.size and not result.mentions(unknown)
  claim every i in 0..@factors.size {
    if not other.mentions(i) { result.mentions(i) == @mentions(i) }
  }

  claim every point: Point {
    if other.holds(point) { result.holds(point) == @holds(point) }
  }

  keep = other.factors[unknown]
  drop = @factors[unknown]
  combined = Equation {
    factors: List.filled_by(
      @factors.size,
      i => @factors[i].mul(keep).sub(other.factors[i].mul(drop)),
    ),
    constant: @constant.mul(keep).sub(other.constant.mul(drop)),
  }

  prove every point: Point {
    if other.holds(point) { combined.holds(point) == @holds(point) }
  } by {
    weighted_combination(
      point,
      @factors,
      keep.value(),
      other.factors,
      drop.value(),
      combined.factors,
    )
  }

  combined.in_lowest_terms()
}

// Without this, the numbers would double in length at each elimination.
fn Equation.in_lowest_terms(take self) -> Equation {
  claim result.factors.size == (old @factors).size
  claim every i in 0..result.factors.size { result.mentions(i) == (old self).mentions(i) }
  claim every point: Point { result.holds(point) == (old self).holds(point) }

  divisor = common_divisor(@factors, @constant)
  if divisor.is_zero() or divisor.to_int() == 1 { return self }
  divided = Equation {
    factors: @factors.map(factor => divide_exactly(factor, divisor)),
    constant: divide_exactly(@constant, divisor),
  }

  prove every point: Point { divided.holds(point) == @holds(point) } by {
    weighted_combination(point, divided.factors, divisor.value(), divided.factors, 0, @factors)
  }

  divided
}
