// Finishes a 3×3 square that has one free choice left, however large its numbers are. Very few
// choices may work, so that trying numbers from a window misses them.
import ./puzzle { Entry, Puzzle }
import ./square { Square }
import ./system { Formula }

const cell_pairs = 9 * 8 / 2

// Two cells that can differ are equal for at most one choice. So this many reach a square under any
// patterns for which at least every second choice makes all of the cells whole.
//
// With rows, columns and diagonals, only every fourth choice may do that. But then at most eight of
// those make two cells equal, and one is unwanted, so the first 40 tries are enough.
const tries = 2 * (cell_pairs + 1)

// Passes over the square that has the unwanted numbers. Returns none for any other kind of puzzle,
// so that rules nothing out.
pub fn finish(puzzle: Puzzle, unwanted: List<Int>?) -> Square? {
  claim if result is some(square) {
    square.completes(puzzle) and square.is_allowed(puzzle.entries)
  }

  if puzzle.board.side != 3 { return none }
  [spot] = puzzle.system.free_unknowns() else return none
  if puzzle.typed(spot) is not none { panic("a typed spot isn't free") }

  var lowest = 0
  for cell in 0..puzzle.board.cell_count() {
    lowest = max(lowest, try least_choice(puzzle.system.formula(cell)))
  }

  for extra in 0..tries {
    entry = Entry { spot, value: try lowest.checked_add(extra) }
    if unwanted is some(numbers) and numbers[spot] == entry.value { continue }
    full = puzzle.with_entries([entry]) catch _ { panic("the spot is open") }
    square = Square.of(full) else panic("there's no freedom left")
    if square.has_allowed_numbers(puzzle) { return square }
  }

  none
}

// Returns the whole number below which the free choice is too small for this cell, or none if
// that's more than an entry can be.
fn least_choice(formula: Formula) -> Int? {
  [term] = formula.terms else return 0
  if term.factor.sign() < 0 or formula.constant.sign() >= 0 { return 0 }
  least = formula.constant.neg().div_rounded(term.factor, :ceiling) else panic("a factor isn't 0")
  least.to_int()
}
