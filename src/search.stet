// The search for a completion in whole numbers, of which only the user's own may repeat. It works
// in short rounds, so that the screen stays alive, and starts with the smallest that could do.
import random { Rng }
import ./attempt { Attempt, Window }
import ./completion { capped_is_enough, has_no_completion }
import ./last_choice
import ./obstacle { Obstacle }
import ./outcome { Outcome }
import ./plan { Plan }
import ./puzzle { Entry, Puzzle }
import ./square { Square }

pub const time_limit = 3s

pub type SearchOutcome = Outcome<Square, Obstacle>

pub type Search {
  rng: Rng,
  unwanted: List<Int>?,
  pub readonly attempts: Size,
  // Whether it still tries the last choice if the numbers are too large for its attempts.
  tries_large_numbers: Bool = false,
  round: Size = 0,
}

// If an earlier search found a square for the same puzzle, this one looks for a different one.
// With fewer `attempts` in a round, it goes through its windows sooner.
pub fn Search.new(seed: u64, earlier: Square? = none, attempts: Size = full_attempts) -> Search {
  unwanted = if earlier is some(square) { machine_numbers(square) } else { none }
  Search { rng: random.new(seed), unwanted, attempts }
}

// Returns the search that arranging gives each placing, which mustn't pass over a 3×3 square just
// for the size of its numbers.
pub fn Search.for_placing(seed: u64, attempts: Size) -> Search {
  Search { ..Search(seed, attempts: attempts), tries_large_numbers: true }
}

// Returns none if a number is so large that no attempt could come upon this square.
fn machine_numbers(square: Square) -> List<Int>? {
  var numbers = List<Int>()
  for value in square.values { numbers.push(try value.to_int()) }
  numbers
}

pub const full_attempts = 30
pub const effort_per_attempt = 20_000

// How wide each round's window is, as a percentage of the narrowest that could do. A round that
// tries everything comes after these, and then they start again.
const stretches = [100, 100, 100, 100, 100, 100, 110, 120, 135, 150, 200, 300, 500, 1000, 5000]

pub fn Search.has_tried_each_window(self) -> Bool { @round > stretches.size }

// Runs one round, and returns none if the search should go on.
pub fn Search.advance(edit self, puzzle: Puzzle, elapsed: Duration) -> SearchOutcome? {
  claim (result is some(:out_of_time)) == (elapsed >= time_limit)
  claim if result is some(:found(square)) {
    square.completes(puzzle) and square.is_allowed(puzzle.entries)
  }

  claim if result is some(:blocked(_) | :exhausted) { has_no_completion(puzzle) }

  // Only an attempt at the whole window can show that there's no completion, and not by giving up.
  claim if result is some(:exhausted) {
    any whole_window(_, _) returned some(window) { Attempt.new(_, window, _, _, _) called }
      and Attempt.run returned :exhausted
      and Attempt.run.calls.size == 1
  }

  if elapsed >= time_limit { return :out_of_time }
  if obstacle.find(puzzle) is some(found) { return :blocked(found) }
  if Square.of(puzzle) is some(square) { return :found(checked(square, puzzle)) }
  plan = Plan(puzzle, edit @rng) else {
    if not @tries_large_numbers { return :too_large }
    return @try_last_choice(puzzle) else :too_large
  }

  phase = @round % (stretches.size + 1)
  @round += 1
  if phase < stretches.size {
    return @sample(puzzle, plan, likely_window(puzzle, plan, stretches[phase]))
  }

  if whole_window(puzzle, plan) is some(window) {
    effort = 4 * @attempts * effort_per_attempt
    var attempt = Attempt(puzzle, window, effort, @rng.next(), @unwanted)
    match attempt.run(proof_only(puzzle), plan) {
      :found(numbers) => return :found(completed(puzzle, numbers))
      :exhausted if @unwanted is none => {
        proof capped_is_enough(puzzle, puzzle.board.cell_count(), window.high)
        return :exhausted
      }
      // There may be no other square, but the unwanted one is a completion.
      :exhausted | :gave_up => {}
    }
  }

  // This comes last, because the windows prefer numbers that are close together and have no 0.
  @try_last_choice(puzzle)
}

fn Search.try_last_choice(self, puzzle: Puzzle) -> SearchOutcome? {
  :found(try last_choice.finish(puzzle, @unwanted))
}

// An attempt that starts badly can take very long to find out, so many short ones do better.
fn Search.sample(edit self, puzzle: Puzzle, plan: Plan, window: Window) -> SearchOutcome? {
  proved require plan.suits(puzzle)

  for _ in 0..@attempts {
    var attempt = Attempt(puzzle, window, effort_per_attempt, @rng.next(), @unwanted)
    match attempt.run(proof_only(puzzle), plan) {
      :found(numbers) => return :found(completed(puzzle, numbers))
      :exhausted => break  // There may still be one outside this window.
      :gave_up => {}
    }
  }

  none
}

fn known_total(puzzle: Puzzle, plan: Plan) -> Int? {
  if puzzle.groups.is_empty() { return none }
  plan.known.first_where(entry => entry.spot == puzzle.board.total())?.value
}

// Returns a window that has a completion if there's any, or none if the total is open. No cell of a
// group can be above the total, and a cell that's in no group can have any number that's left.
fn whole_window(puzzle: Puzzle, plan: Plan) -> Window? {
  Window { low: 0, high: max(try known_total(puzzle, plan), puzzle.board.cell_count()) }
}

// Returns the numbers around the average cell, far enough out to balance those that are known.
fn likely_window(puzzle: Puzzle, plan: Plan, stretch: Int) -> Window {
  // A square looks better without a 0, so that waits for the wider windows.
  usual_lowest = if stretch > 150 { 0 } else { 1 }

  count = puzzle.board.cell_count()
  cells = plan.known.filter(entry => entry.spot < count).map(entry => entry.value)
  total = known_total(puzzle, plan)
    else return Window { low: usual_lowest, high: max(count, cells.max() else 0) * stretch / 100 }

  groups = puzzle.groups
  twice_average = 2 * total * groups.size / groups.sum(group => group.size)
  spread = max(count - 1, cells.map(value => (2 * value - twice_average).abs()).max() else 0)
  width = spread * stretch / 100
  lowest = if twice_average <= count { 0 } else { usual_lowest }  // A low average calls for a 0.
  Window { low: max((twice_average - width) / 2, lowest), high: (twice_average + width + 1) / 2 }
}

// The exact solver has the last word on what an attempt found.
fn completed(puzzle: Puzzle, numbers: [Int]) -> Square {
  claim result.completes(puzzle) and result.is_allowed(puzzle.entries)

  entries =
    puzzle.entries + List.filled_by(numbers.size, spot => Entry { spot, value: numbers[spot] })
  full = Puzzle(puzzle.board, puzzle.patterns, entries) catch _ { panic("the numbers don't fit") }
  checked(Square.of(full) else panic("every spot has an entry"), puzzle)
}

fn checked(take square: Square, puzzle: Puzzle) -> Square {
  if not square.has_allowed_numbers(puzzle) { panic("a number isn't whole, or repeats") }
  square
}
