// Linear equations with whole factors, over unknowns that are numbered from 0.
import big { Integer }
import ./fraction { divide_exactly, gcd }

// It says that the unknowns, each multiplied by its factor, add up to the constant. The functions
// here return equations in lowest terms.
pub data Equation { factors: List<Integer>, constant: Integer }

// Returns the equation "`unknown` is `value`".
pub fn Equation.fixing(unknown_count: Size, unknown: Size, value: Int) -> Equation {
  var factors = List.filled(unknown_count, Integer.from_int(0))
  factors[unknown] = Integer.from_int(1)
  Equation { factors, constant: Integer.from_int(value) }
}

// Returns the equation "`parts` add up to `total`".
pub fn Equation.summing(unknown_count: Size, parts: [Size], total: Size) -> Equation {
  var factors = List.filled(unknown_count, Integer.from_int(0))
  factors[total] = Integer.from_int(-1)
  for part in parts { factors[part] = factors[part].add_int(1) }
  Equation { factors, constant: Integer.from_int(0) }
}

pub fn Equation.mentions(self, unknown: Size) -> Bool { not @factors[unknown].is_zero() }

// Returns an equation that doesn't mention `unknown`, and says the same wherever `other` holds.
pub fn Equation.eliminate(self, unknown: Size, other: Equation) -> Equation {
  require other.factors.size == @factors.size, other.mentions(unknown)

  keep = other.factors[unknown]
  drop = @factors[unknown]
  combined = Equation {
    factors: List.filled_by(
      @factors.size,
      i => @factors[i].mul(keep).sub(other.factors[i].mul(drop)),
    ),
    constant: @constant.mul(keep).sub(other.constant.mul(drop)),
  }

  combined.in_lowest_terms()
}

// Without this, the numbers would double in length at each elimination.
fn Equation.in_lowest_terms(take self) -> Equation {
  divisor = common_divisor(@factors, @constant)
  if divisor.is_zero() or divisor.to_int() == 1 { return self }
  Equation {
    factors: @factors.map(factor => divide_exactly(factor, divisor)),
    constant: divide_exactly(@constant, divisor),
  }
}

pub fn common_divisor(numbers: [Integer], another: Integer) -> Integer {
  var divisor = another.abs()
  for number in numbers {
    if divisor.to_int() == 1 { break }
    if not number.is_zero() { divisor = gcd(divisor, number) }
  }

  divisor
}
