// A finished square.
part proofs/flips

import ./board { Board, Group, Spot }
import ./divisors { divides }
import ./fraction { Fraction }
import ./point { Point }
import ./puzzle { Entry, Puzzle, are_flipped_entries, has_entries, is_typed, shares_total }

// `values` has a number for each spot.
pub type Square {
  pub readonly board: Board,
  pub readonly groups: List<Group>,
  pub readonly values: List<Fraction>,
}
  claim @values.size == @board.spot_count()
  // Every group adds up to exactly the total.
  claim every point: Point {
    if is_written_as(@values, point) { shares_total(point, @board, @groups) }
  }

// Says that the point is these numbers, put over one denominator so that they can be added.
pub spec fn is_written_as(values: [Fraction], point: Point) -> Bool {
  every spot, value in values { value.equals(point.at(spot), point.denominator) }
}

pub spec fn Square.completes(self, puzzle: Puzzle) -> Bool {
  @board == puzzle.board and @groups == puzzle.groups and @keeps(puzzle.entries)
}

pub spec fn Square.keeps(self, entries: [Entry]) -> Bool {
  every point: Point {
    if is_written_as(@values, point) { has_entries(point, entries) }
  }
}

// Returns none while any spot is open.
pub fn Square.of(puzzle: Puzzle) -> Square? {
  claim if result is some(square) { square.completes(puzzle) }
  claim if result is none {
    any spot in 0..puzzle.board.spot_count() { puzzle.is_open(spot) }
  }

  var values = List<Fraction>()
  for spot in 0..puzzle.board.spot_count() {
    invariant values.size == spot
    invariant every point: Point {
      if is_written_as(values, point) {
        every done in 0..spot { puzzle.system.pivot_row_holds(done, point) }
      }
    }

    values.push(try puzzle.value(spot))
  }

  prove every point: Point {
    if is_written_as(values, point) { puzzle.system.holds(point) }
  } by {
    puzzle.system.holds_by_pivots(point)
  }

  Square { board: puzzle.board, groups: puzzle.groups, values }
}

pub fn Square.total(self) -> Fraction { @values[@board.total()] }

// Says that these are the numbers of `before`, each where a flip takes it.
spec fn are_flipped(values: [Fraction], board: Board, before: [Fraction]) -> Bool {
  values.size == before.size
    and every spot, value in values { before.get(board.opposite(spot)) == value }
}

pub spec fn Square.is_flip_of(self, before: Square) -> Bool {
  @board == before.board
    and @groups == before.groups
    and are_flipped(@values, @board, before.values)
}

// Says that a flip would leave a group that doesn't add up to the total.
pub spec fn Square.is_lopsided(self) -> Bool {
  any values: List<Fraction> {
    are_flipped(values, @board, @values) and every point: Point {
      if is_written_as(values, point) { not shares_total(point, @board, @groups) }
    }
  }
}

// The groups stay where they are, so this returns none if one of them would no longer add up.
pub fn Square.flipped(self) -> Square? {
  claim match result {
    some(square) => square.is_flip_of(self)
    none => @is_lopsided()
  }

  values = List.filled_by(@values.size, spot => @values[@board.flipped(spot)])
  for group in @groups {
    if not adds_up(values, group, @board.total()) { return none }
  }

  Square { ..self, values }
}

fn adds_up(values: [Fraction], group: [Spot], total: Spot) -> Bool {
  claim every point: Point {
    if is_written_as(values, point) {
      result == (group.sum(cell => point.at(cell)) == point.at(total))
    }
  }

  var sum = Fraction.of(0)
  for done, cell in group {
    invariant every point: Point {
      if is_written_as(values, point) {
        sum.equals(group[..done].sum(each => point.at(each)), point.denominator)
      }
    }

    spec before = sum
    sum = sum.plus(values[cell])
    prove every point: Point {
      if is_written_as(values, point) {
        sum.equals(group[..done].sum(each => point.at(each)) + point.at(cell), point.denominator)
      }
    } by {
      before.adds_over(
        values[cell],
        sum,
        group[..done].sum(each => point.at(each)),
        point.at(cell),
        point.denominator,
      )
    }
  }

  expected = values[total]
  proof sum.equals_by_value(expected)
  sum == expected
}

// Says that each cell is one of 0, 1, 2 and so on, and that two are equal only if both were typed.
pub spec fn Square.is_allowed(self, entries: [Entry]) -> Bool {
  every at in 0..@board.side * @board.side { is_allowed_at(@values, at, entries) }
}

spec fn is_allowed_at(values: [Fraction], at: Int, entries: [Entry]) -> Bool {
  value = values.get(at) else return false
  (top, bottom) = (value.numerator.value(), value.denominator.value())
  top >= 0 and divides(bottom, top) and every earlier in 0..at {
    if values[earlier].equals(top, bottom) { is_typed(entries, earlier) and is_typed(entries, at) }
  }
}

pub fn Square.has_allowed_numbers(self, puzzle: Puzzle) -> Bool {
  claim result == @is_allowed(puzzle.entries)

  for at in 0..@board.cell_count() {
    if not can_follow(@values, at, puzzle) { return false }
  }

  true
}

fn can_follow(values: [Fraction], at: Size, puzzle: Puzzle) -> Bool {
  claim result == is_allowed_at(values, at, puzzle.entries)

  value = values[at]
  for earlier, other in values[..at] {
    proof other.equals_by_value(value)
    if other == value and not puzzle.may_be_equal(earlier, at) { return false }
  }

  value.is_integer() and not value.is_negative()
}
