// Why a System has a solution for any choice of its free unknowns.
part of system

spec fn is_free(rows: [Row], unknown: Int) -> Bool {
  every row in rows { row.pivot != unknown }
}

// Returns the solution of the first `count` rows in which `raised` is 1 and each other unknown that
// isn't one of their pivots is 0.
spec fn System.solution(self, raised: Int, count: Int) -> Point {
  decreases count

  if count <= 0 or count > @rows.size {
    return Point { numerators: [], denominator: 1 }.moved(@unknown_count, raised, 1, 1)
  }

  with_pivot_solved(@solution(raised, count - 1), @rows[count - 1])
}

spec fn with_pivot_solved(point: Point, row: Row) -> Point {
  factors = row.equation.factors
  if row.pivot >= factors.size or factors[row.pivot].value() == 0 { return point }
  factor = factors[row.pivot].value()
  missing = row.equation.constant.value() * point.denominator - point.weighted(factors)
  point.moved(factors.size, row.pivot, missing * factor, factor * factor)
}

// Moving a pivot solves its row, and disturbs no equation that doesn't mention it.
proof fn pivot_is_solved(point: Point, row: Row, other: Equation) {
  require row.pivot < other.factors.size, other.factors.size == row.equation.factors.size
  require row.equation.factors[row.pivot].value() != 0
  require other == row.equation or (other.holds(point) and other.factors[row.pivot].value() == 0)
  claim other.holds(with_pivot_solved(point, row))

  factor = row.equation.factors[row.pivot].value()
  missing = row.equation.constant.value() * point.denominator - point.weighted(row.equation.factors)
  weighted_move(
    point,
    with_pivot_solved(point, row),
    other.factors,
    row.pivot,
    missing * factor,
    factor * factor,
  )
}

proof fn System.solves_rows(self, raised: Int, count: Int) {
  require 0 <= count <= @rows.size
  claim every i in 0..count { @rows[i].equation.holds(@solution(raised, count)) }
  decreases count

  if count > 0 {
    @solves_rows(raised, count - 1)
    prove every i in 0..count { @rows[i].equation.holds(@solution(raised, count)) } by {
      pivot_is_solved(@solution(raised, count - 1), @rows[count - 1], @rows[i].equation)
    }
  }
}

proof fn System.keeps_free(self, raised: Int, count: Int, unknown: Int) {
  require 0 <= count <= @rows.size, 0 <= unknown < @unknown_count, is_free(@rows, unknown)
  claim @solution(raised, count).at(unknown)
    == if unknown == raised { @solution(raised, count).denominator } else { 0 }
  decreases count

  if count > 0 { @keeps_free(raised, count - 1, unknown) }
}

pub proof fn System.has_solution(self) {
  claim any point: Point { @holds(point) }

  @solves_rows(-1, @rows.size)
  prove @holds(@solution(-1, @rows.size))
}

proof fn System.is_open_by(self, unknown: Int, a: Point, b: Point) {
  require @holds(a), @holds(b), not a.agrees(b, unknown)
  claim @is_open(unknown)
}

proof fn System.free_is_open(self, unknown: Int) {
  require 0 <= unknown < @unknown_count, is_free(@rows, unknown)
  claim @is_open(unknown)

  @solves_rows(-1, @rows.size)
  @solves_rows(unknown, @rows.size)

  // It's 0 in the first of those solutions, and 1 in the second.
  @keeps_free(-1, @rows.size, unknown)
  @keeps_free(unknown, @rows.size, unknown)
}

// What a row says when `raised` is the only free unknown that may not be 0.
proof fn System.row_at_solution(self, row: Row, other: Size, raised: Int) {
  require @rows.has(row), other < @unknown_count, other != row.pivot, row.equation.mentions(other)
  require raised == other or raised == -1

  spec point = @solution(raised, @rows.size)
  spec factors = row.equation.factors
  claim @holds(point)
  claim factors[row.pivot].value() * point.at(row.pivot)
    == (row.equation.constant.value() - if raised == other { factors[other].value() } else { 0 })
      * point.denominator

  @solves_rows(raised, @rows.size)
  prove every i in 0..@unknown_count {
    if i != row.pivot and factors[i].value() != 0 {
      point.at(i) == if i == raised { point.denominator } else { 0 }
    }
  } by {
    @keeps_free(raised, @rows.size, i)
  }

  weighted_pair(point, factors, row.pivot, other)
}

// A pivot moves with any other unknown that its row mentions.
proof fn System.pivot_is_open(self, row: Row, other: Size) {
  require @rows.has(row), other < @unknown_count, other != row.pivot, row.equation.mentions(other)
  claim @is_open(row.pivot)

  @row_at_solution(row, other, -1)
  @row_at_solution(row, other, other)
  (a, b) = (@solution(-1, @rows.size), @solution(other, @rows.size))
  prove row.equation.factors[row.pivot].value()
      * (a.at(row.pivot) * b.denominator - b.at(row.pivot) * a.denominator)
    == row.equation.factors[other].value() * a.denominator * b.denominator
  @is_open_by(row.pivot, a, b)
}
