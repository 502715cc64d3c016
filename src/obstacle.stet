// Reasons why a puzzle has no completion in distinct whole numbers, that show without a search.
import ./board { Spot }
import ./equation { common_divisor }
import ./puzzle { Puzzle }
import ./system { Formula }

pub type Obstacle =
  | negative(Spot)
  // At least one of these is a fraction, as it is if twice their sum is odd.
  | fraction(List<Spot>)
  // These two cells are equal, whatever goes in the open ones.
  | twins(Spot, Spot)
  // Even the smallest distinct numbers would add up to too much.
  | small_total

// Returns the obstacle that involves the fewest cells. Finding none doesn't mean that there's a
// completion.
pub fn find(puzzle: Puzzle) -> Obstacle? {
  total = puzzle.board.total()
  if puzzle.value(total) is some(value) and not value.is_integer() { return :fraction([total]) }

  formulas = List.filled_by(puzzle.board.cell_count(), cell => puzzle.system.formula(cell))
  var obstacles =
    List.filled_by(formulas.size, cell => at_cell(formulas, cell)).filter_map(each => each)
  if is_total_too_small(puzzle) { obstacles.push(:small_total) }
  obstacles.min_by(obstacle => obstacle.cell_count())
}

// Takes groups that don't overlap, such as the rows, and puts the smallest numbers that are left in
// their open cells.
fn is_total_too_small(puzzle: Puzzle) -> Bool {
  total = puzzle.value(puzzle.board.total())?.to_int() else return false
  known = List.filled_by(puzzle.board.cell_count(), cell => puzzle.value(cell)?.to_int())
  var covered = Set<Spot>(), room = i128(0), spare = 0
  for group in puzzle.groups {
    if covered.has_any(Set.of(group)) { continue }
    covered.extend(group)
    room += total
    for cell in group {
      if known[cell] is some(number) {
        room -= number
      } else {
        while known.has(spare) { spare += 1 }
        room -= spare
        spare += 1
      }
    }
  }

  room < 0
}

fn at_cell(formulas: [Formula], cell: Spot) -> Obstacle? {
  formula = formulas[cell]
  if formula.terms.is_empty() and formula.constant.negative { return :negative(cell) }

  // A formula is in lowest terms, so this divisor can't divide its constant.
  if common_divisor(formula.terms.map(term => term.factor), formula.divisor).to_int() != 1 {
    return :fraction(formula.terms.map(term => term.unknown) + [cell])
  }

  :twins(try formulas[..cell].find(formula), cell)
}

fn Obstacle.cell_count(self) -> Size {
  match self {
    :negative(_) => 1
    :fraction(cells) => cells.size
    :twins(_, _) => 2
    :small_total => Size.largest()
  }
}
