// Reasons why a puzzle has no completion, that show without a search.
import ./board { Spot }
import ./completion {
  has_allowed_cells, has_no_completion, is_completion, is_unique, least_distinct_sum,
}
import ./divisors {
  Multiplier, common_divisor, divides, divides_by, divides_combination, is_multiple,
}
import ./point { Point }
import ./puzzle { Entry, Puzzle }
import ./system { Formula, Term, sum_of }

pub type Obstacle =
  | negative(Spot)
  // At least one of these is a fraction, as it is if twice their sum is odd.
  | fraction(List<Spot>)
  // These two cells are equal, whatever goes in the open ones, and at most one was typed.
  | twins(Spot, Spot)
  // Even the smallest numbers that are left would add up to too much.
  | small_total

// Returns the obstacle that involves the fewest cells. Finding none doesn't mean that there's a
// completion.
pub fn find(puzzle: Puzzle) -> Obstacle? {
  claim if result is not none { has_no_completion(puzzle) }

  total = puzzle.board.total()
  if puzzle.value(total) is some(value) and not value.is_integer() {
    prove every point: Point {
      if is_completion(point, puzzle) {
        divides(value.denominator.value(), value.numerator.value())
      }
    }

    return :fraction([total])
  }

  formulas = List.filled_by(puzzle.board.cell_count(), cell => puzzle.system.formula(cell))
  prove every point: Point {
    if is_completion(point, puzzle) { are_met(formulas, puzzle.entries, point) }
  }

  var obstacles =
    List.filled_by(formulas.size, cell => at_cell(puzzle, formulas, cell)).filter_map(each => each)
  if is_total_too_small(puzzle) { obstacles.push(:small_total) }
  obstacles.min_by(obstacle => obstacle.cell_count())
}

// Takes groups that don't overlap, such as the rows, and compares their totals with the least that
// their cells could hold.
fn is_total_too_small(puzzle: Puzzle) -> Bool {
  claim if result { has_no_completion(puzzle) }

  total = puzzle.value(puzzle.board.total())?.to_int() else return false
  known = List.filled_by(
    puzzle.board.cell_count(),
    cell => puzzle.typed(cell) else puzzle.value(cell)?.to_int(),
  )
  prove every point: Point {
    if is_completion(point, puzzle) { point.at(known.size) == total and can_extend(known, point) }
  }

  var covered = List<Spot>(), room = i128(0)
  for group in puzzle.groups {
    invariant every point: Point {
      if is_completion(point, puzzle) { covered.sum(cell => point.at(cell)) == room }
    }

    if group.any(cell => covered.has(cell)) { continue }
    covered.extend(group)
    room += total
  }

  room < least_sum(known, covered)
}

spec fn can_extend(known: [Int?], point: Point) -> Bool {
  every cell in 0..known.size {
    match known[cell] {
      some(number) => point.at(cell) == number
      none => point.at(cell) >= 0 and is_unique(point, known.size, cell)
    }
  }
}

// Returns what the cells add up to, with the smallest numbers that are left in the open ones.
fn least_sum(known: [Int?], cells: [Spot]) -> i128 {
  proved require cells.all_distinct(cell => cell) and every cell in cells { cell < known.size }
  claim every point: Point {
    if can_extend(known, point) { cells.sum(cell => point.at(cell)) >= result }
  }

  var sum = i128(0), spare = 0
  spec var open: [Spot] = []
  spec var spares: [Int] = []
  for done, cell in cells {
    invariant open.size == spares.size and open.all_distinct(each => each)
    invariant every each in open { cells[..done].has(each) and known[each] is none }
    invariant every number in 0..spare { known.has(number) or spares.has(number) }
    invariant every point: Point {
      if can_extend(known, point) {
        cells[..done].sum(each => point.at(each)) - sum
          == open.sum(each => point.at(each)) - spares.sum()
      }
    }

    if known[cell] is some(number) {
      sum += number
    } else {
      while known.has(spare) { spare += 1 }
      spec open = open + [cell]
      spec spares = spares + [spare]
      sum += spare
      spare += 1
    }
  }

  prove every point: Point {
    if can_extend(known, point) { open.sum(each => point.at(each)) >= spares.sum() }
  } by {
    least_distinct_sum(open.map(each => point.at(each)), spares, spare)
  }

  sum
}

spec fn are_met(formulas: [Formula], entries: [Entry], point: Point) -> Bool {
  has_allowed_cells(point, formulas.size, entries) and every cell, formula in formulas {
    formula.divisor.value() > 0 and formula.gives(cell, point)
  }
}

fn at_cell(puzzle: Puzzle, formulas: [Formula], cell: Spot) -> Obstacle? {
  claim if result is not none {
    every point: Point { not are_met(formulas, puzzle.entries, point) }
  }

  formula = formulas[cell]
  if formula.terms.is_empty() and formula.constant.sign() < 0 { return :negative(cell) }

  // With whole numbers, whatever divides all of the factors divides the constant too.
  divisor = common_divisor(formula.terms.map(term => term.factor), formula.divisor)
  if not is_multiple(formula.constant, divisor) {
    prove every point: Point {
      if are_met(formulas, puzzle.entries, point) {
        divides(divisor.value(), formula.constant.value())
      }
    } by {
      divides_sum(divisor.value(), formula.terms, point)
      divides_combination(
        divisor.value(),
        formula.divisor.value(),
        sum_of(formula.terms, point),
        point.at(cell),
        -1,
      )
    }

    return :fraction(formula.terms.map(term => term.unknown) + [cell])
  }

  twin = try formulas[..cell].find(formula)
  if puzzle.may_be_equal(twin, cell) { none } else { :twins(twin, cell) }
}

proof fn divides_sum(divisor: Int, terms: [Term], point: Point) {
  require every term in terms { divides(divisor, term.factor.value()) }
  claim divides(divisor, sum_of(terms, point))

  if terms.last() is some(last) {
    rest = terms[..terms.size - 1]
    divides_sum(divisor, rest, point)
    divides_combination(
      divisor,
      sum_of(rest, point),
      last.factor.value(),
      1,
      point.at(last.unknown),
    )
  }
}

fn Obstacle.cell_count(self) -> Size {
  match self {
    :negative(_) => 1
    :fraction(cells) => cells.size
    :twins(_, _) => 2
    :small_total => Size.largest()
  }
}
