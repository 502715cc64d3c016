// Why an Attempt's tallies stay right, and why the ranges that come from them leave nothing out.
part of attempt

spec fn is_tally(tally: Tally, group: [Spot], filled: [Spot], numbers: [Int]) -> Bool {
  tally.open == group.count(cell => not filled.has(cell))
    and tally.sum == group.sum(cell => if filled.has(cell) { numbers.get(cell) else 0 } else { 0 })
}

spec fn are_tallies(tallies: [Tally], groups: [Group], filled: [Spot], numbers: [Int]) -> Bool {
  tallies.size == groups.size
    and every at in 0..groups.size { is_tally(tallies[at], groups[at], filled, numbers) }
}

// Says that these are the positions of the cell's groups, each once.
spec fn is_membership(positions: [Size], groups: [Group], cell: Spot) -> Bool {
  positions.all_distinct(at => at)
    and (every at in positions { at < groups.size and groups[at].has(cell) })
    and every at, group in groups {
      if group.has(cell) {
        any other in positions { other == at }
      }
    }
}

// Says that `after` is `before` with `change` added to the tallies at these positions.
spec fn is_shifted(
  before: [Tally],
  after: [Tally],
  positions: [Size],
  open: Int,
  sum: Int,
) -> Bool {
  after.size == before.size and every at in 0..before.size {
    if any other in positions { other == at } {
      after[at].open == before[at].open + open and after[at].sum == before[at].sum + sum
    } else {
      after[at] == before[at]
    }
  }
}

// How a group's tally differs with one more cell filled.
proof fn one_more_filled(group: [Spot], filled: [Spot], numbers: [Int], cell: Spot, next: [Int]) {
  require group.all_distinct(each => each), not filled.has(cell), cell < next.size
  require every each in filled { next.get(each) == numbers.get(each) }

  spec more = filled + [cell]
  claim group.count(each => not more.has(each))
    == group.count(each => not filled.has(each)) - if group.has(cell) { 1 } else { 0 }
  claim group.sum(each => if more.has(each) { next.get(each) else 0 } else { 0 })
    == group.sum(each => if filled.has(each) { numbers.get(each) else 0 } else { 0 })
      + if group.has(cell) { next[cell] } else { 0 }

  if group.size > 0 {
    one_more_filled(group[..group.size - 1], filled, numbers, cell, next)
  }
}

proof fn same_tally(tally: Tally, group: [Spot], filled: [Spot], numbers: [Int], next: [Int]) {
  require is_tally(tally, group, filled, numbers),
    every each in filled { next.get(each) == numbers.get(each) }
  claim is_tally(tally, group, filled, next)

  sum_same(
    group,
    cell => if filled.has(cell) { numbers.get(cell) else 0 } else { 0 },
    cell => if filled.has(cell) { next.get(cell) else 0 } else { 0 },
  )
}
