// A finished square.
import ./board { Board, Group }
import ./fraction { Fraction }
import ./puzzle { Puzzle }

// `values` has a number for each spot.
pub type Square {
  pub readonly board: Board,
  pub readonly groups: List<Group>,
  pub readonly values: List<Fraction>,
}

// Returns none while any spot is open.
pub fn Square.of(puzzle: Puzzle) -> Square? {
  var values = List<Fraction>()
  for spot in 0..puzzle.board.spot_count() { values.push(try puzzle.value(spot)) }
  Square { board: puzzle.board, groups: puzzle.groups(), values }
}

pub fn Square.total(self) -> Fraction { @values[@board.total()] }

pub fn Square.has_distinct_whole_numbers(self) -> Bool {
  cells = @values[..@board.cell_count()]
  for at, value in cells {
    if not value.is_integer() or value.is_negative() or cells[..at].has(value) { return false }
  }

  true
}
