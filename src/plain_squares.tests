// What the tests of searching and arranging hold a square to. It uses plain sums, and none of the
// program's own checks.
import ./puzzle { Puzzle }
import ./square { Square }

// Checks that the square fits the puzzle, and returns the number in each spot.
pub fn expect_fits(square: Square, puzzle: Puzzle) -> List<i128> {
  expect square.values.all(value => value.is_integer())
  numbers = square.values.map(value => value.numerator.to_i128() else panic("it's far too large"))
  cells = numbers[..numbers.size - 1]
  for cell, number in cells {
    is_typed = puzzle.entries.any(entry => entry.spot == cell)
    expect number >= 0 and (is_typed or cells.count(each => each == number) == 1)
  }

  expect puzzle.entries.all(entry => numbers[entry.spot] == entry.value)
  expect puzzle.groups.all(group => group.sum(cell => numbers[cell]) == numbers[cells.size])
  numbers
}

// Returns each ordinary 3×3 square of whole numbers that has no more than `max_middle` in the
// middle, and at least so many distinct numbers.
pub fn small_squares(max_middle: Int, min_distinct: Size) -> List<List<Int>> {
  var squares = List<List<Int>>()
  for middle in 0..=max_middle {
    for a in 0..=2 * middle {
      for b in 0..=2 * middle {
        top = [a, b, 3 * middle - a - b][..] + [4 * middle - 2 * a - b]
        cells = top + [middle] + top.reversed().map(opposite => 2 * middle - opposite)
        if cells.all(cell => cell >= 0) and Set.of(cells).size >= min_distinct {
          squares.push(cells)
        }
      }
    }
  }

  squares
}
