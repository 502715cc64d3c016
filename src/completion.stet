// What the search looks for, in the terms of the claims. Nothing here is built.
import ./point { Point }
import ./puzzle { Puzzle }

// Says that the numbers fit the puzzle, and that the cells are distinct and from 0, 1, 2 and so on.
pub spec fn is_completion(point: Point, puzzle: Puzzle) -> Bool {
  puzzle.is_fitted_by(point)
    and has_distinct_whole_cells(point, puzzle.board.side * puzzle.board.side)
}

pub spec fn has_distinct_whole_cells(point: Point, cell_count: Int) -> Bool {
  point.denominator == 1 and every cell in 0..cell_count {
    point.at(cell) >= 0
      and every other in 0..cell_count { other == cell or point.at(other) != point.at(cell) }
  }
}

pub spec fn has_no_completion(puzzle: Puzzle) -> Bool {
  every point: Point { not is_completion(point, puzzle) }
}

// Distinct numbers add up to at least what `smallest` does, if it has each of them that's below
// `limit`. This counts from `limit`, so the two lists needn't be as long as each other.
pub proof fn least_distinct_sum(numbers: [Int], smallest: [Int], limit: Int) {
  require numbers.all_distinct(number => number), every small in smallest { small <= limit }
  require every number in numbers { number >= limit or smallest.has(number) }
  claim numbers.sum() - numbers.size * limit >= smallest.sum() - smallest.size * limit
  decreases numbers.size

  if numbers.last() is some(last) {
    rest = if smallest.find(last) is some(at) { smallest.without(at) } else { smallest }
    least_distinct_sum(numbers[..numbers.size - 1], rest, limit)
  }
}
