// Why an Attempt's tallies stay right, and why the ranges that come from them leave nothing out.
part of attempt

spec fn is_tally(tally: Tally, group: [Spot], filled: [Spot], numbers: [Int]) -> Bool {
  tally.open == group.count(cell => not filled.has(cell))
    and tally.sum == group.sum(cell => if filled.has(cell) { numbers.get(cell) else 0 } else { 0 })
}

spec fn are_tallies(tallies: [Tally], groups: [Group], filled: [Spot], numbers: [Int]) -> Bool {
  tallies.size == groups.size
    and every at in 0..groups.size { is_tally(tallies[at], groups[at], filled, numbers) }
}

// Says that these are the positions of the cell's groups, each once.
spec fn is_membership(positions: [Size], groups: [Group], cell: Spot) -> Bool {
  positions.all_distinct(at => at)
    and (every at in positions { at < groups.size and groups[at].has(cell) })
    and every at, group in groups {
      if group.has(cell) {
        any other in positions { other == at }
      }
    }
}

// Says that `after` is `before` with `change` added to the tallies at these positions.
spec fn is_shifted(
  before: [Tally],
  after: [Tally],
  positions: [Size],
  open: Int,
  sum: Int,
) -> Bool {
  after.size == before.size and every at in 0..before.size {
    if any other in positions { other == at } {
      after[at].open == before[at].open + open and after[at].sum == before[at].sum + sum
    } else {
      after[at] == before[at]
    }
  }
}

// How a group's tally differs with one more cell filled.
proof fn one_more_filled(group: [Spot], filled: [Spot], numbers: [Int], cell: Spot, next: [Int]) {
  require group.all_distinct(each => each), not filled.has(cell), cell < next.size
  require every each in filled { next.get(each) == numbers.get(each) }

  spec more = filled + [cell]
  claim group.count(each => not more.has(each))
    == group.count(each => not filled.has(each)) - if group.has(cell) { 1 } else { 0 }
  claim group.sum(each => if more.has(each) { next.get(each) else 0 } else { 0 })
    == group.sum(each => if filled.has(each) { numbers.get(each) else 0 } else { 0 })
      + if group.has(cell) { next[cell] } else { 0 }

  if group.size > 0 {
    one_more_filled(group[..group.size - 1], filled, numbers, cell, next)
  }
}

proof fn least_window_sum(numbers: [Int], low: Int) {
  require numbers.all_distinct(number => number), every number in numbers { number >= low }
  claim 2 * numbers.sum() >= 2 * numbers.size * low + numbers.size * (numbers.size - 1)

  smallest = range_list(low, low + numbers.size)
  prove every number in numbers {
    number >= low + numbers.size or smallest[number - low] == number
  }

  least_distinct_sum(numbers, smallest, low + numbers.size)
  range_sum(low, numbers.size)
}

proof fn range_sum(low: Int, count: Int) {
  require count >= 0
  claim 2 * range_list(low, low + count).sum() == 2 * count * low + count * (count - 1)

  if count > 0 { range_sum(low, count - 1) }
}

// Splits a group's sum into the cells that are filled, one open cell, and the other open ones.
proof fn split_group(group: [Spot], filled: [Spot], numbers: [Int], cell: Spot, point: Point) {
  require group.all_distinct(each => each), not filled.has(cell)
  require every each in filled { numbers.get(each) == point.at(each) }

  spec others = other_numbers(group, filled, cell, point)
  claim others.size
    == group.count(each => not filled.has(each)) - if group.has(cell) { 1 } else { 0 }
  claim group.sum(each => point.at(each))
    == group.sum(each => if filled.has(each) { numbers.get(each) else 0 } else { 0 })
      + others.sum()
      + if group.has(cell) { point.at(cell) } else { 0 }

  if group.size > 0 {
    split_group(group[..group.size - 1], filled, numbers, cell, point)
  }
}

spec fn other_numbers(group: [Spot], filled: [Spot], cell: Spot, point: Point) -> [Int] {
  group.filter(each => each != cell and not filled.has(each)).map(each => point.at(each))
}

// What one group asks of an open cell.
proof fn Attempt.leaves_room(self, at: Size, cell: Spot, point: Point) {
  require @leads_to(point), at < @groups.size, @groups[at].has(cell), not @filled.has(cell)
  claim @window.can_sum_to(
    @tallies[at].open - 1,
    @numbers[@cell_count()] - @tallies[at].sum - point.at(cell),
  )

  others = other_numbers(@groups[at], @filled, cell, point)
  split_group(@groups[at], @filled, @numbers, cell, point)
  prove others.all_distinct(number => number)
  least_window_sum(others, @window.low)
  least_window_sum(others.map(number => -number), -@window.high)
}

// Returns the turn at which going round from `first` comes to `offset`.
spec fn turn_of(offset: Int, first: Int, count: Int) -> Int {
  require count > 0

  start = first % count
  if offset >= start { offset - start } else { offset - start + count }
}

proof fn goes_round(offset: Int, first: Int, count: Int) {
  require first >= 0, 0 <= offset < count
  claim 0 <= turn_of(offset, first, count) < count
  claim (first + turn_of(offset, first, count)) % count == offset
}
