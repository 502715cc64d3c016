// One depth-first search that gives each open cell a number from a range that no other cell has. It
// gives up after a set effort.
part proofs/tallies

import random { Rng }
import ./board { Board, Group, Spot }
import ./completion { is_completion, is_unique, least_distinct_sum }
import ./plan { Follower, Plan, can_follow, followers_hold, is_orderly, orderly_up_to, spots_after }
import ./point { Point }
import ./puzzle { Puzzle, shares_total }

// The numbers that an open cell may have, from `low` up to and including `high`.
pub data Window { low: Int, high: Int }

pub spec fn Window.has(self, number: Int) -> Bool { @low <= number <= @high }

pub type Verdict =
  // It has a number for each spot.
  | found(List<Int>)
  // Every possibility in the window was tried, apart from the unwanted one.
  | exhausted
  | gave_up

// How much of a group is filled.
type Tally { open: Int, sum: Int = 0 }

pub type Attempt {
  board: Board,
  pub readonly window: Window,
  // The numbers of a square to pass over, because the user has it already.
  pub readonly unwanted: List<Int>?,
  groups: ProofOnly<List<Group>>,
  // For each cell, the positions of its groups in `tallies`.
  memberships: List<List<Size>>,
  tallies: List<Tally>,
  numbers: List<Int>,
  // The cells that have a number, in the order that they got it.
  filled: List<Spot> = [],
  used: Set<Int> = Set(),
  rng: Rng,
  // How many more numbers it may try.
  pub readonly effort_left: Size,
}
  claim @numbers.size == @board.side * @board.side + 1
    and @memberships.size == @board.side * @board.side
  claim every group in @groups { @board.is_group(group) }
  claim every cell, positions in @memberships { is_membership(positions, @groups, cell) }
  claim @filled.all_distinct(cell => cell) and every cell in @filled { cell < @memberships.size }
  claim are_tallies(@tallies, @groups, @filled, @numbers)
  claim every number: Int {
    if @used.has(number) {
      any cell in @filled { @numbers.get(cell) == number }
    }
  }

pub fn Attempt.new(
  puzzle: Puzzle,
  window: Window,
  effort: Size,
  seed: u64,
  unwanted: List<Int>? = none,
) -> Attempt {
  claim result.is_new_for(puzzle) and result.window == window and result.unwanted == unwanted

  board = puzzle.board
  groups = puzzle.groups
  Attempt {
    board,
    window,
    unwanted,
    groups: proof_only(groups),
    memberships: List.filled_by(board.cell_count(), cell => membership(groups, cell)),
    tallies: groups.map(group => Tally { open: group.size }),
    numbers: List.filled(board.spot_count(), 0),
    rng: random.new(seed),
    effort_left: effort,
  }
}

fn membership(groups: [Group], cell: Spot) -> List<Size> {
  claim is_membership(result, groups, cell)

  var positions = List<Size>()
  for at, group in groups {
    if group.has(cell) { positions.push(at) }
  }

  positions
}

pub spec fn Attempt.is_new_for(self, puzzle: Puzzle) -> Bool {
  @filled.size == 0 and @board == puzzle.board and @groups == puzzle.groups
}

spec fn Attempt.cell_count(self) -> Int { @board.side * @board.side }

pub fn Attempt.run(edit self, puzzle: ProofOnly<Puzzle>, plan: Plan) -> Verdict {
  proved require @is_new_for(puzzle) and plan.suits(puzzle)

  // If the total is known and no square is unwanted, no completion has all of its open cells in an
  // exhausted window.
  claim if result is :exhausted
      and old @unwanted is none
      and any entry in plan.known { entry.spot == puzzle.board.total() } {
    every point: Point {
      if is_completion(point, puzzle) {
        any cell in 0..puzzle.board.cell_count() {
          puzzle.is_open(cell) and not (old @window).has(point.at(cell))
        }
      }
    }
  }

  proof orderly_up_to(plan.known, plan.steps, @board.cell_count(), 0)
  for done, entry in plan.known {
    invariant @has_setting_of(old self) and @has_filled(spots_after(plan.known[..done], []))
    invariant every each in plan.known[..done] { @numbers.get(each.spot) == each.value }

    @fill(entry.spot, entry.value)
  }

  prove every point: Point {
    if is_completion(point, puzzle)
        and @unwanted is none
        and (any entry in plan.known { entry.spot == @board.total() })
        and every cell in 0..@cell_count() {
          @window.has(point.at(cell)) or not puzzle.is_open(cell)
        } {
      @aims_at(plan, point)
    }
  }

  @extend(plan, 0)
}

fn Attempt.extend(edit self, plan: Plan, depth: Size) -> Verdict {
  proved require is_orderly(plan.known, plan.steps, @cell_count()) and depth <= plan.steps.size
  spec done = spots_after(plan.known, plan.steps[..depth])
  proved require @has_filled(done)
  claim if result is :exhausted { Attempt.extend never returned :gave_up }
  claim if result is :exhausted { @builds_on(old self) and @filled == old @filled }
  spec has_total = done.has((old @board).total())
  claim if result is :exhausted and has_total {
    @numbers.last() == (old @numbers).last()
      and every point: Point { not (old self).aims_at(plan, point) }
  }

  step = plan.steps.get(depth)
    else return if @unwanted == @numbers { :exhausted } else { :found(@numbers) }
  proof orderly_up_to(plan.known, plan.steps, @cell_count(), depth + 1)
  prove plan.steps[..depth + 1][..depth] == plan.steps[..depth]
  prove can_follow(step.followers, done + [step.spot], @cell_count()) and not done.has(step.spot)
  prove spots_after(plan.known, plan.steps[..depth + 1])
    == done + [step.spot] + step.followers.map(follower => follower.spot)
  is_total = step.spot == @board.total()
  range = if is_total { @range_of_total() } else { @range_of_cell(step.spot) }
  count = range.high - range.low + 1
  if count <= 0 { return :exhausted }

  // A total in the middle of its range has the most ways to be made.
  first = if is_total {
    count / 2 + @rng.below(max(@window.high - @window.low + 1 - @board.cell_count(), 0) / 4 + 1)
  } else {
    @rng.below(count)
  }

  filled_before = @filled.size
  for turn in 0..count {
    invariant @builds_on(old self) and @filled == old @filled
    invariant if has_total { @numbers.last() == (old @numbers).last() }
    invariant every point: Point {
      if has_total and (old self).aims_at(plan, point) {
        turn_of(point.at(step.spot) - range.low, first, count) >= turn
      }
    }

    if @effort_left == 0 { return :gave_up }
    @effort_left -= 1
    number = range.low + (first + turn) % count
    prove every point: Point {
      if has_total and (old self).aims_at(plan, point) {
        @leads_to(point)
          and (turn_of(point.at(step.spot) - range.low, first, count) > turn
            or number == point.at(step.spot))
      }
    } by {
      goes_round(point.at(step.spot) - range.low, first, count)
    }

    if not is_total and @used.has(number) { continue }

    @fill(step.spot, number)
    prove every point: Point {
      if has_total and (old self).aims_at(plan, point) and number == point.at(step.spot) {
        @leads_to(point)
      }
    }

    if @follow(step.followers, proof_only(done + [step.spot])) {
      verdict = @extend(plan, depth + 1)
      if verdict is not :exhausted { return verdict }
    }

    @empty_down_to(filled_before)
  }

  :exhausted
}

// Returns false at the first follower whose number doesn't fit.
fn Attempt.follow(edit self, followers: [Follower], done: ProofOnly<List<Spot>>) -> Bool {
  proved require @has_filled(done) and can_follow(followers, done, @cell_count())
  claim @builds_on(old self) and @numbers.last() == (old @numbers).last()
  claim every point: Point {
    if (old self).leads_to(point) and every follower in followers { follower.holds(point) } {
      result and @leads_to(point)
    }
  }

  claim if result { @has_filled(done + followers.map(follower => follower.spot)) }

  for at, follower in followers {
    invariant @builds_on(old self) and @has_filled(done + followers[..at].map(each => each.spot))
    invariant @numbers.last() == (old @numbers).last()
    invariant every point: Point {
      if (old self).leads_to(point) and every each in followers { each.holds(point) } {
        @leads_to(point)
      }
    }

    prove every point: Point {
      if @leads_to(point) {
        every term in follower.terms { @numbers.get(term.0) == point.at(term.0) }
      }
    }

    exact = forced_number(follower, @numbers) else return false
    range = @range_of_cell(follower.spot)
    if exact < range.low or exact > range.high or @used.has(Int(exact)) { return false }
    @fill(follower.spot, Int(exact))
  }

  true
}

// Returns none if it's a fraction.
inline fn forced_number(follower: Follower, numbers: [Int]) -> i128? {
  proved require follower.divisor > 0
  claim every point: Point {
    if follower.holds(point)
        and every term in follower.terms { numbers.get(term.0) == point.at(term.0) } {
      result is some(number) and number == point.at(follower.spot)
    }
  }

  var exact = follower.constant
  for done, (spot, factor) in follower.terms {
    invariant every point: Point {
      if every term in follower.terms { numbers.get(term.0) == point.at(term.0) } {
        exact == follower.constant + follower.terms[..done].sum(term => term.1 * point.at(term.0))
      }
    }

    exact += i128(factor) * numbers[spot]
  }

  if follower.divisor == 1 { return exact }
  if exact % follower.divisor == 0 { exact / follower.divisor } else { none }
}

// Returns the least and the most that so many distinct numbers can add up to.
fn Window.sums(self, count: Int) -> Window {
  stagger = count * (count - 1) / 2
  Window { low: count * @low + stagger, high: count * @high - stagger }
}

spec fn Window.can_sum_to(self, count: Int, sum: Int) -> Bool {
  2 * count * @low + count * (count - 1) <= 2 * sum <= 2 * count * @high - count * (count - 1)
}

// Returns the numbers that leave each of the cell's groups able to reach the total.
fn Attempt.range_of_cell(self, cell: Spot) -> Window {
  proved require not @filled.has(cell)
  claim cell < @cell_count() and every point: Point {
    if @leads_to(point) { result.has(point.at(cell)) }
  }

  var range = @window
  for at in @memberships[cell] {
    tally = @tallies[at]
    missing = @numbers[@board.total()] - tally.sum
    others = @window.sums(tally.open - 1)
    prove every point: Point {
      if @leads_to(point) { others.has(missing - point.at(cell)) }
    } by {
      @leaves_room(at, cell, point)
    }

    range = Window {
      low: max(range.low, missing - others.high),
      high: min(range.high, missing - others.low),
    }
  }

  range
}

fn Attempt.range_of_total(self) -> Window {
  var range: Window? = none
  for tally in @tallies {
    rest = @window.sums(tally.open)
    own = Window { low: tally.sum + rest.low, high: tally.sum + rest.high }
    all = range else own
    range = Window { low: max(all.low, own.low), high: min(all.high, own.high) }
  }

  range else Window { low: 0, high: 0 }  // With no groups, any total will do.
}

fn Attempt.fill(edit self, spot: Spot, number: Int) {
  proved require not @filled.has(spot)
  claim @has_setting_of(old self)
  claim spot < @numbers.size and @numbers == (old @numbers).with_item_at(spot, number)
  claim @filled == if spot == @board.total() { old @filled } else { old @filled + [spot] }

  @numbers[spot] = number
  if spot == @board.total() { return }

  @filled.push(spot)
  _ = @used.add(number)
  shift(edit @tallies, @memberships[spot], open: -1, sum: number)
  prove every at in 0..@groups.size { is_tally(@tallies[at], @groups[at], @filled, @numbers) } by {
    one_more_filled(@groups[at], old @filled, old @numbers, spot, @numbers)
  }
}

fn Attempt.empty_down_to(edit self, count: Size) {
  claim @has_setting_of(old self) and @numbers == old @numbers
  claim @filled == (old @filled)[..min(count, old @filled.size)]

  while @filled.size > count { @empty_last() }
}

inline fn Attempt.empty_last(edit self) {
  require not @filled.is_empty()
  claim @has_setting_of(old self) and @numbers == old @numbers
  claim @filled == (old @filled)[..old @filled.size - 1]

  cell = @filled.pop() else panic("a cell is filled")
  number = @numbers[cell]
  _ = @used.swap_remove(number)
  shift(edit @tallies, @memberships[cell], open: 1, sum: -number)
  prove every at in 0..@groups.size { is_tally(@tallies[at], @groups[at], @filled, @numbers) } by {
    one_more_filled(@groups[at], @filled, @numbers, cell, @numbers)
  }
}

inline fn shift(edit tallies: [Tally], positions: [Size], open: Int, sum: Int) {
  proved require positions.all_distinct(at => at)
  claim is_shifted(old tallies, tallies, positions, open, sum)

  for at in positions {
    tallies[at].open += open
    tallies[at].sum += sum
  }
}

// Says that filling the open cells with numbers from the window could give this square.
spec fn Attempt.leads_to(self, point: Point) -> Bool {
  point.denominator == 1
    and shares_total(point, @board, @groups)
    and @numbers.get(@cell_count()) == point.at(@cell_count())
    and every cell: Spot {
      if @filled.has(cell) {
        @numbers.get(cell) == point.at(cell)
      } else {
        cell >= @cell_count()
          or (@window.has(point.at(cell)) and is_unique(point, @cell_count(), cell))
      }
    }
}

spec fn Attempt.aims_at(self, plan: Plan, point: Point) -> Bool {
  @unwanted is none and @leads_to(point) and followers_hold(plan.steps, point)
}

spec fn Attempt.has_setting_of(self, other: Attempt) -> Bool {
  @board == other.board
    and @window == other.window
    and @unwanted == other.unwanted
    and @groups == other.groups
}

// Says that just these spots have a number, leaving the total aside.
spec fn Attempt.has_filled(self, spots: [Spot]) -> Bool {
  every cell: Spot {
    @filled.has(cell) == (cell != @board.side * @board.side and spots.has(cell))
  }
}

// Says that it has only added to what `before` had filled.
spec fn Attempt.builds_on(self, before: Attempt) -> Bool {
  @has_setting_of(before)
    and before.filled.is_prefix_of(@filled)
    and every cell in before.filled { @numbers.get(cell) == before.numbers.get(cell) }
}
