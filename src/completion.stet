// What the search looks for, in the terms of the claims. Nothing here is built.
import ./point { Point }
import ./puzzle { Entry, Puzzle, is_typed }

pub spec fn is_completion(point: Point, puzzle: Puzzle) -> Bool {
  puzzle.is_fitted_by(point)
    and has_allowed_cells(point, puzzle.board.side * puzzle.board.side, puzzle.entries)
}

// Says that each cell is one of 0, 1, 2 and so on, and that two are equal only if both were typed.
pub spec fn has_allowed_cells(point: Point, cell_count: Int, entries: [Entry]) -> Bool {
  point.denominator == 1 and every cell in 0..cell_count {
    point.at(cell) >= 0 and (is_typed(entries, cell) or is_unique(point, cell_count, cell))
  }
}

pub spec fn is_unique(point: Point, cell_count: Int, cell: Int) -> Bool {
  every other in 0..cell_count { other == cell or point.at(other) != point.at(cell) }
}

pub spec fn has_no_completion(puzzle: Puzzle) -> Bool {
  every point: Point { not is_completion(point, puzzle) }
}

// Distinct numbers add up to at least what `smallest` does, if it has each of them that's below
// `limit`. This counts from `limit`, so the two lists needn't be as long as each other.
pub proof fn least_distinct_sum(numbers: [Int], smallest: [Int], limit: Int) {
  require numbers.all_distinct(number => number), every small in smallest { small <= limit }
  require every number in numbers { number >= limit or smallest.has(number) }
  claim numbers.sum() - numbers.size * limit >= smallest.sum() - smallest.size * limit
  decreases numbers.size

  if numbers.last() is some(last) {
    rest = if smallest.find(last) is some(at) { smallest.without(at) } else { smallest }
    least_distinct_sum(numbers[..numbers.size - 1], rest, limit)
  }
}

// Says that no cell before `end` is both open and above `high`.
pub spec fn is_capped(point: Point, puzzle: Puzzle, end: Int, high: Int) -> Bool {
  every cell in 0..end { point.at(cell) <= high or not puzzle.is_open(cell) }
}

// It's enough to look at open cells up to `high`. No cell of a group can be above the total, and a
// cell that's in no group can have any number that's left.
pub proof fn capped_is_enough(puzzle: Puzzle, end: Int, high: Int) {
  spec cell_count = puzzle.board.side * puzzle.board.side

  require 0 <= end <= cell_count <= high
  require every point: Point {
    if is_completion(point, puzzle) {
      point.at(cell_count) <= high and not is_capped(point, puzzle, end, high)
    }
  }

  claim has_no_completion(puzzle)

  decreases end

  if end > 0 {
    prove every point: Point {
      if is_completion(point, puzzle) { not is_capped(point, puzzle, end - 1, high) }
    } by {
      if point.at(end - 1) > high and puzzle.is_open(end - 1) { can_lower(point, puzzle, end - 1) }
    }

    capped_is_enough(puzzle, end - 1, high)
  }
}

// Returns the square with a small number that it doesn't have yet in the cell.
spec fn lowered(point: Point, cell_count: Int, cell: Int) -> Point {
  point.moved(cell_count + 1, cell, spare_number(point, cell_count) - point.at(cell), 1)
}

spec fn spare_number(point: Point, cell_count: Int) -> Int {
  taken = range_list(0, cell_count).map(cell => point.at(cell))
  range_list(0, cell_count + 1).first_where(number => not taken.has(number)) else 0
}

proof fn spare_is_new(point: Point, cell_count: Int) {
  require cell_count >= 0
  claim 0 <= spare_number(point, cell_count) <= cell_count
  claim every cell in 0..cell_count { point.at(cell) != spare_number(point, cell_count) }

  taken = range_list(0, cell_count).map(cell => point.at(cell))
  if every number in range_list(0, cell_count + 1) { taken.has(number) } {
    pigeonhole(range_list(0, cell_count + 1), number => number, taken)
  }
}

proof fn can_lower(point: Point, puzzle: Puzzle, cell: Int) {
  spec cell_count = puzzle.board.side * puzzle.board.side

  require is_completion(point, puzzle),
    0 <= cell < cell_count,
    puzzle.is_open(cell),
    point.at(cell) > point.at(cell_count)

  spec lower = lowered(point, cell_count, cell)
  claim is_completion(lower, puzzle) and lower.at(cell) <= cell_count
  claim every other in 0..=cell_count { other == cell or lower.at(other) == point.at(other) }

  spare_is_new(point, cell_count)
  prove every entry in puzzle.entries { entry.spot != cell }
  prove every group in puzzle.groups {
    group.sum(each => lower.at(each)) == group.sum(each => point.at(each))
  } by {
    prove every each in group { point.at(each) <= group.sum(other => point.at(other)) }
  }
}
