// Reasons why a puzzle has no completion in distinct whole numbers, that show without a search.
import ./board { Spot }
import ./equation { common_divisor }
import ./puzzle { Puzzle }
import ./system { Formula }

pub type Obstacle =
  | negative(Spot)
  // At least one of these is a fraction, as it is if twice their sum is odd.
  | fraction(List<Spot>)
  // These two cells are equal, whatever goes in the open ones.
  | twins(Spot, Spot)

// Returns the obstacle that involves the fewest cells. Finding none doesn't mean that there's a
// completion.
pub fn find(puzzle: Puzzle) -> Obstacle? {
  formulas = List.filled_by(puzzle.board.cell_count(), cell => puzzle.system.formula(cell))
  obstacles =
    List.filled_by(formulas.size, cell => at_cell(formulas, cell)).filter_map(each => each)
  obstacles.min_by(obstacle => obstacle.cell_count())
}

fn at_cell(formulas: [Formula], cell: Spot) -> Obstacle? {
  formula = formulas[cell]
  if formula.terms.is_empty() and formula.constant.negative { return :negative(cell) }

  // A formula is in lowest terms, so this divisor can't divide its constant.
  if common_divisor(formula.terms.map(term => term.factor), formula.divisor).to_int() != 1 {
    return :fraction(formula.terms.map(term => term.unknown) + [cell])
  }

  :twins(try formulas[..cell].find(formula), cell)
}

fn Obstacle.cell_count(self) -> Size {
  match self {
    :negative(_) => 1
    :fraction(cells) => cells.size
    :twins(_, _) => 2
  }
}
