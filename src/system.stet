// Equations that have a solution in common, kept solved by Gauss-Jordan elimination.
import big { Integer }
import ./equation { Equation }
import ./fraction { Fraction }

// The pivot is the last unknown that the equation mentions, and no other row mentions it. An
// unknown that's no row's pivot is *free*, so each row gives its pivot in terms of earlier free
// unknowns.
pub data Row { pivot: Size, equation: Equation }

// An unknown's value, as the constant plus each free unknown times its factor, all over the
// divisor. It's in lowest terms and the divisor is positive, so equal formulas are `==`.
pub data Formula { constant: Integer, terms: List<Term>, divisor: Integer }
pub data Term { unknown: Size, factor: Integer }

pub type System { pub readonly unknown_count: Size, pub readonly rows: List<Row> = [] }

pub fn System.new(unknown_count: Size) -> System { System { unknown_count } }

// Returns false, and changes nothing, if the equation contradicts the others.
pub fn System.add(edit self, take equation: Equation) -> Bool {
  require equation.factors.size == @unknown_count

  rest = @without_pivots(equation)
  pivot =
    rest.factors.find_last_where(factor => not factor.is_zero()) else return rest.constant.is_zero()

  for edit row in @rows {
    if row.equation.mentions(pivot) { row.equation = row.equation.eliminate(pivot, rest) }
  }

  @rows.push(Row { pivot, equation: rest })
  true
}

fn System.without_pivots(self, take equation: Equation) -> Equation {
  var rest = equation
  for row in @rows {
    if rest.mentions(row.pivot) { rest = rest.eliminate(row.pivot, row.equation) }
  }

  rest
}

// Returns the unknown's value, if that's the same in every solution.
pub fn System.value(self, unknown: Size) -> Fraction? {
  row = try @rows.first_where(each => each.pivot == unknown)
  for other, factor in row.equation.factors {
    if other != unknown and not factor.is_zero() { return none }
  }

  Fraction(row.equation.constant, row.equation.factors[unknown])
}

// Returns how many more unknowns can be chosen freely.
pub fn System.freedom(self) -> Size { @unknown_count - @rows.size }

pub fn System.free_unknowns(self) -> List<Size> {
  List
    .filled_by(@unknown_count, unknown => Size(unknown))
    .filter(unknown => not @rows.any(row => row.pivot == unknown))
}

// Returns the unknowns that change, and by how much, when `free` goes up by 1 and the other free
// unknowns stay as they are.
pub fn System.motion(self, free: Size) -> Map<Size, Fraction> {
  var amounts = Map.of_pairs([(free, Fraction.of(1))])
  for row in @rows {
    if row.equation.mentions(free) {
      amounts[row.pivot] =
        Fraction(row.equation.factors[free].neg(), row.equation.factors[row.pivot])
    }
  }

  amounts
}

pub fn System.formula(self, unknown: Size) -> Formula {
  one = Integer.from_int(1)
  row = @rows.first_where(each => each.pivot == unknown) else return Formula {
    constant: Integer.from_int(0),
    terms: [Term { unknown, factor: one }],
    divisor: one,
  }

  factors = row.equation.factors
  sign = factors[unknown].sign()
  var terms = List<Term>()
  for other, factor in factors[..unknown] {
    if not factor.is_zero() {
      terms.push(Term { unknown: other, factor: factor.mul_int(-sign) })
    }
  }

  Formula { constant: row.equation.constant.mul_int(sign), terms, divisor: factors[unknown].abs() }
}

// Returns the same equations, with `order[0]` as unknown 0, `order[1]` as unknown 1 and so on.
pub fn System.renumbered(self, order: [Size]) -> System {
  var system = System(@unknown_count)
  for row in @rows {
    moved = Equation {
      ..row.equation,
      factors: order.map(unknown => row.equation.factors[unknown]),
    }

    if not system.add(moved) { panic("they had a solution before") }
  }

  system
}
