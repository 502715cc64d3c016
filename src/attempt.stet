// One depth-first search for distinct numbers in a range, which gives up after a set effort.
import random { Rng }
import ./board { Board, Group, Spot }
import ./plan { Follower, Plan }
import ./puzzle { Puzzle }

// The numbers that an open cell may have, from `low` up to and including `high`.
pub data Window { low: Int, high: Int }

pub type Verdict =
  // It has a number for each spot.
  | found(List<Int>)
  // Every possibility in the window was tried.
  | exhausted
  | gave_up

// How much of a group is filled.
type Tally { open: Int, sum: Int = 0 }

pub type Attempt {
  board: Board,
  window: Window,
  // For each cell, the positions of its groups in `tallies`.
  memberships: List<List<Size>>,
  tallies: List<Tally>,
  numbers: List<Int>,
  // The cells that have a number, in the order that they got it.
  filled: List<Spot> = [],
  used: Set<Int> = Set(),
  rng: Rng,
  // How many more numbers it may try.
  pub readonly effort_left: Size,
}

pub fn Attempt.new(puzzle: Puzzle, window: Window, effort: Size, seed: u64) -> Attempt {
  board = puzzle.board
  groups = puzzle.groups
  var memberships = List.filled(board.cell_count(), List<Size>())
  for at, group in groups {
    for cell in group { memberships[cell].push(at) }
  }

  Attempt {
    board,
    window,
    memberships,
    tallies: groups.map(group => Tally { open: group.size }),
    numbers: List.filled(board.spot_count(), 0),
    rng: random.new(seed),
    effort_left: effort,
  }
}

pub fn Attempt.run(edit self, plan: Plan) -> Verdict {
  for entry in plan.known { @fill(entry.spot, entry.value) }
  @extend(plan, 0)
}

fn Attempt.extend(edit self, plan: Plan, depth: Size) -> Verdict {
  claim if result is :exhausted { Attempt.extend never returned :gave_up }

  step = plan.steps.get(depth) else return :found(@numbers)
  is_total = step.spot == @board.total()
  range = if is_total { @range_of_total() } else { @range_of_cell(step.spot) }
  count = range.high - range.low + 1
  if count <= 0 { return :exhausted }

  // A total in the middle of its range has the most ways to be made.
  first = if is_total {
    count / 2 + @rng.below(max(@window.high - @window.low + 1 - @board.cell_count(), 0) / 4 + 1)
  } else {
    @rng.below(count)
  }

  filled_before = @filled.size
  for turn in 0..count {
    if @effort_left == 0 { return :gave_up }
    @effort_left -= 1
    number = range.low + (first + turn) % count
    if not is_total and @used.has(number) { continue }

    @fill(step.spot, number)
    if @follow(step.followers) {
      verdict = @extend(plan, depth + 1)
      if verdict is not :exhausted { return verdict }
    }

    @empty_down_to(filled_before)
  }

  :exhausted
}

// Returns false at the first follower whose number doesn't fit.
fn Attempt.follow(edit self, followers: [Follower]) -> Bool {
  for follower in followers {
    var exact = follower.constant
    for (spot, factor) in follower.terms { exact += i128(factor) * @numbers[spot] }
    if follower.divisor != 1 {
      if exact % follower.divisor != 0 { return false }
      exact /= follower.divisor
    }

    range = @range_of_cell(follower.spot)
    if exact < range.low or exact > range.high or @used.has(Int(exact)) { return false }
    @fill(follower.spot, Int(exact))
  }

  true
}

// Returns the least and the most that so many distinct numbers can add up to.
fn Window.sums(self, count: Int) -> Window {
  stagger = count * (count - 1) / 2
  Window { low: count * @low + stagger, high: count * @high - stagger }
}

// Returns the numbers that leave each of the cell's groups able to reach the total.
fn Attempt.range_of_cell(self, cell: Spot) -> Window {
  var range = @window
  for at in @memberships[cell] {
    tally = @tallies[at]
    missing = @numbers[@board.total()] - tally.sum
    others = @window.sums(tally.open - 1)
    range = Window {
      low: max(range.low, missing - others.high),
      high: min(range.high, missing - others.low),
    }
  }

  range
}

fn Attempt.range_of_total(self) -> Window {
  var range: Window? = none
  for tally in @tallies {
    rest = @window.sums(tally.open)
    own = Window { low: tally.sum + rest.low, high: tally.sum + rest.high }
    all = range else own
    range = Window { low: max(all.low, own.low), high: min(all.high, own.high) }
  }

  range else Window { low: 0, high: 0 }  // With no groups, any total will do.
}

fn Attempt.fill(edit self, spot: Spot, number: Int) {
  @numbers[spot] = number
  if spot == @board.total() { return }
  @filled.push(spot)
  _ = @used.add(number)
  for at in @memberships[spot] {
    @tallies[at].open -= 1
    @tallies[at].sum += number
  }
}

fn Attempt.empty_down_to(edit self, count: Size) {
  while @filled.size > count and @filled.pop() is some(cell) {
    number = @numbers[cell]
    _ = @used.swap_remove(number)
    for at in @memberships[cell] {
      @tallies[at].open += 1
      @tallies[at].sum -= number
    }
  }
}
