// Why a flipped square still completes the flipped puzzle, and why it can always be flipped back.
part of square

pub proof fn Square.follows_flip(self, before: Square, puzzle: Puzzle, unflipped: Puzzle) {
  require @is_flip_of(before), puzzle.is_flip_of(unflipped)
  require before.completes(unflipped), before.is_allowed(unflipped.entries)
  claim @completes(puzzle) and @is_allowed(puzzle.entries)

  prove every point: Point {
    if is_written_as(@values, point) { has_entries(point, puzzle.entries) }
  } by {
    if is_written_as(@values, point) { @keeps_flipped(before, puzzle, unflipped, point) }
  }

  prove every at in 0..@board.side * @board.side { is_allowed_at(@values, at, puzzle.entries) } by {
    @allows_flipped(before, puzzle.entries, unflipped.entries, at)
  }
}

spec fn flipped_point(point: Point, board: Board) -> Point {
  claim result.denominator == point.denominator and every spot in 0..=board.side * board.side {
    result.at(spot) == point.at(board.opposite(spot))
  }

  spots = range_list(0, board.side * board.side + 1)
  Point { ..point, numerators: spots.map(spot => point.at(board.opposite(spot))) }
}

proof fn Square.keeps_flipped(
  self,
  before: Square,
  puzzle: Puzzle,
  unflipped: Puzzle,
  point: Point,
) {
  require @is_flip_of(before), puzzle.is_flip_of(unflipped), before.completes(unflipped)
  require is_written_as(@values, point)
  claim has_entries(point, puzzle.entries)

  @board.flips_back()
  back = flipped_point(point, @board)
  prove is_written_as(before.values, back)
}

proof fn Square.allows_flipped(
  self,
  before: Square,
  entries: [Entry],
  unflipped: [Entry],
  at: Int,
) {
  require @is_flip_of(before), are_flipped_entries(entries, @board, unflipped)
  require before.is_allowed(unflipped), 0 <= at < @board.side * @board.side
  claim is_allowed_at(@values, at, entries)

  @board.flips_back()
  from = @board.opposite(at)
  prove is_allowed_at(before.values, from, unflipped)
  prove every spot: Int {
    if is_typed(unflipped, spot) { is_typed(entries, @board.opposite(spot)) }
  }

  // Of two equal cells, either may have come first before the flip.
  prove every earlier in 0..at {
    if @values[earlier].equals(@values[at].numerator.value(), @values[at].denominator.value()) {
      is_typed(entries, earlier) and is_typed(entries, at)
    }
  } by {
    prove is_allowed_at(before.values, @board.opposite(earlier), unflipped)
  }
}

// Returns the numbers over one denominator.
spec fn written(values: [Fraction]) -> Point {
  claim is_written_as(values, result)

  last = values.last() else return Point { numerators: [], denominator: 1 }
  rest = written(values[..values.size - 1])
  (top, bottom) = (last.numerator.value(), last.denominator.value())
  Point {
    numerators: range_list(0, values.size - 1).map(spot => rest.at(spot) * bottom)
      + [top * rest.denominator],
    denominator: rest.denominator * bottom,
  }
}

pub proof fn Square.flips_back(self, before: Square) {
  require @is_flip_of(before)
  claim not @is_lopsided()
  claim every values: List<Fraction> {
    if are_flipped(values, @board, @values) { values == before.values }
  }

  @board.flips_back()
  prove every values: List<Fraction> {
    if are_flipped(values, @board, @values) { values == before.values }
  }

  prove shares_total(written(before.values), @board, @groups)
}
