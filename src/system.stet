// Equations that have a solution in common, kept solved by Gauss-Jordan elimination.
part proofs/solutions

import big { Integer }
import ./equation { Equation }
import ./fraction { Fraction }
import ./point {
  Point, is_ordering, weighted_renumbering, weighted_move, weighted_pair, weighted_prefix,
  weighted_single,
}

// The pivot is the last unknown that the equation mentions, and no other row mentions it. An
// unknown that's no row's pivot is *free*, so each row gives its pivot in terms of earlier free
// unknowns.
pub data Row { pivot: Size, equation: Equation }

// An unknown's value, as the constant plus each free unknown times its factor, all over the
// divisor. It's in lowest terms and the divisor is positive, so equal formulas are `==`.
pub data Formula { constant: Integer, terms: List<Term>, divisor: Integer }
pub data Term { unknown: Size, factor: Integer }

pub spec fn Formula.gives(self, unknown: Int, point: Point) -> Bool {
  point.at(unknown) * @divisor.value()
    == @constant.value() * point.denominator + sum_of(@terms, point)
}

pub spec fn sum_of(terms: [Term], point: Point) -> Int {
  terms.sum(term => term.factor.value() * point.at(term.unknown))
}

pub type System { pub readonly unknown_count: Size, pub readonly rows: List<Row> = [] }
  claim is_reduced(@rows, @unknown_count)

spec fn is_reduced(rows: [Row], unknown_count: Int) -> Bool {
  (every row in rows {
    row.equation.factors.size == unknown_count
      and row.pivot < unknown_count
      and every i in row.pivot + 1..unknown_count { not row.equation.mentions(i) }
  })
    and (every i in 0..rows.size {
      every j in 0..rows.size { rows[i].equation.mentions(rows[j].pivot) == (i == j) }
    })
}

pub spec fn System.holds(self, point: Point) -> Bool {
  every row in @rows { row.equation.holds(point) }
}

// Says that two solutions give the unknown different values.
pub spec fn System.is_open(self, unknown: Int) -> Bool {
  any a: Point {
    any b: Point { @holds(a) and @holds(b) and not a.agrees(b, unknown) }
  }
}

pub fn System.new(unknown_count: Size) -> System {
  claim result.unknown_count == unknown_count and every point: Point { result.holds(point) }

  System { unknown_count }
}

// Returns false, and changes nothing, if the equation contradicts the others.
pub fn System.add(edit self, equation: Equation) -> Bool {
  require equation.factors.size == @unknown_count
  claim @unknown_count == old @unknown_count
  claim every point: Point {
    ((old self).holds(point) and equation.holds(point)) == (result and @holds(point))
  }

  rest = @without_pivots(equation)
  pivot = rest.factors.find_last_where(factor => not factor.is_zero()) else {
    prove every point: Point { point.weighted(rest.factors) == 0 }

    return rest.constant.is_zero()
  }

  spec before = @rows
  for done, edit row in @rows {
    invariant every i in 0..done { is_cleared(before[i], @rows[i], pivot, rest) }

    if row.equation.mentions(pivot) { row.equation = row.equation.eliminate(pivot, rest) }
  }

  @rows.push(Row { pivot, equation: rest })
  true
}

// Says that `after` is `before` with `pivot` eliminated by `other`.
spec fn is_cleared(before: Row, after: Row, pivot: Size, other: Equation) -> Bool {
  size = other.factors.size
  after.pivot == before.pivot
    and pivot < size
    and before.equation.factors.size == size
    and after.equation.factors.size == size
    and not after.equation.mentions(pivot)
    and (before.equation.mentions(pivot) or after == before)
    and (every i in 0..size {
      if not other.mentions(i) { after.equation.mentions(i) == before.equation.mentions(i) }
    })
    and (every point: Point {
      if other.holds(point) { after.equation.holds(point) == before.equation.holds(point) }
    })
}

fn System.without_pivots(self, equation: Equation) -> Equation {
  require equation.factors.size == @unknown_count
  claim result.factors.size == @unknown_count
    and every row in @rows { not result.mentions(row.pivot) }
  claim every point: Point {
    if @holds(point) { result.holds(point) == equation.holds(point) }
  }

  var rest = copy equation
  for row in @rows {
    if rest.mentions(row.pivot) { rest = rest.eliminate(row.pivot, row.equation) }
  }

  rest
}

// Returns the unknown's value, if that's the same in every solution.
pub fn System.value(self, unknown: Size) -> Fraction? {
  claim if result is some(value) {
    every point: Point {
      @pivot_row_holds(unknown, point) == value.equals(point.at(unknown), point.denominator)
    }
  }

  claim if result is none and unknown < @unknown_count { @is_open(unknown) }

  row = @rows.first_where(each => each.pivot == unknown) else {
    prove if unknown < @unknown_count { @is_open(unknown) } by { @free_is_open(unknown) }
    return none
  }

  factors = row.equation.factors
  for other, factor in factors {
    if other != unknown and not factor.is_zero() {
      proof @pivot_is_open(row, other)
      return none
    }
  }

  value = Fraction(row.equation.constant, factors[unknown])
  prove every point: Point {
    row.equation.holds(point) == value.equals(point.at(unknown), point.denominator)
  } by {
    weighted_single(point, factors, unknown)
  }

  value
}

pub spec fn System.pivot_row_holds(self, unknown: Int, point: Point) -> Bool {
  every row in @rows {
    if row.pivot == unknown { row.equation.holds(point) }
  }
}

// With `value`'s claim, this shows that values for all of the unknowns are a solution.
pub proof fn System.holds_by_pivots(self, point: Point) {
  claim if every unknown in 0..@unknown_count { @pivot_row_holds(unknown, point) } { @holds(point) }

  prove every row in @rows {
    if @pivot_row_holds(row.pivot, point) { row.equation.holds(point) }
  }
}

// Returns how many more unknowns can be chosen freely.
pub fn System.freedom(self) -> Size { @unknown_count - @rows.size }

pub fn System.free_unknowns(self) -> List<Size> {
  List
    .filled_by(@unknown_count, unknown => Size(unknown))
    .filter(unknown => not @rows.any(row => row.pivot == unknown))
}

// Returns the unknowns that change, and by how much, when `free` goes up by 1 and the other free
// unknowns stay as they are.
pub fn System.motion(self, free: Size) -> Map<Size, Fraction> {
  var amounts = Map.of_pairs([(free, Fraction.of(1))])
  for row in @rows {
    if row.equation.mentions(free) {
      amounts[row.pivot] =
        Fraction(row.equation.factors[free].neg(), row.equation.factors[row.pivot])
    }
  }

  amounts
}

pub fn System.formula(self, unknown: Size) -> Formula {
  require unknown < @unknown_count
  claim result.divisor.value() > 0 and every point: Point {
    if @holds(point) { result.gives(unknown, point) }
  }

  // It's either the unknown itself, or has only earlier ones.
  claim result.terms.first()?.unknown == unknown
    or every term in result.terms { term.unknown < unknown }

  one = Integer.from_int(1)
  row = @rows.first_where(each => each.pivot == unknown) else return Formula {
    constant: Integer.from_int(0),
    terms: [Term { unknown, factor: one }],
    divisor: one,
  }

  factors = row.equation.factors
  sign = factors[unknown].sign()
  var terms = List<Term>()
  for other, factor in factors[..unknown] {
    invariant every point: Point {
      sum_of(terms, point) == -sign * point.weighted(factors[..other])
    }

    if not factor.is_zero() {
      terms.push(Term { unknown: other, factor: factor.mul_int(-sign) })
    }
  }

  prove every point: Point {
    point.weighted(factors) == point.weighted(factors[..unknown + 1])
  } by {
    weighted_prefix(point, factors, unknown + 1)
  }

  Formula { constant: row.equation.constant.mul_int(sign), terms, divisor: factors[unknown].abs() }
}

// Returns the same equations, with `order[0]` as unknown 0, `order[1]` as unknown 1 and so on.
pub fn System.renumbered(self, order: [Size]) -> System {
  proved require is_ordering(order, @unknown_count)
  claim result.unknown_count == @unknown_count
  claim every point: Point {
    if @holds(point) { result.holds(point.renumbered(order)) }
  }

  var system = System(@unknown_count)
  for row in @rows {
    moved = Equation {
      ..row.equation,
      factors: order.map(unknown => row.equation.factors[unknown]),
    }

    prove every point: Point {
      if @holds(point) { moved.holds(point.renumbered(order)) }
    } by {
      weighted_renumbering(point, row.equation.factors, order, moved.factors)
    }

    if not system.add(moved) { panic("they had a solution before") }
  }

  system
}
