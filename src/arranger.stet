// The search for an arrangement, which is a placing of the user's numbers that has a completion. It
// gives each placing a short search of its own, and works in rounds as that does.
import random { Rng }
import ./completion { has_allowed_cells }
import ./outcome { Outcome }
import ./placings { Move, Placings, is_placing, moves_between }
import ./point { Point }
import ./puzzle { Entry, Puzzle, fits }
import ./search { Search, effort_per_attempt, full_attempts, time_limit }
import ./square { Square }

// The user's puzzle once the moves are made, and a square that completes it.
pub data Arrangement { moves: List<Move>, puzzle: Puzzle, square: Square }

// What blocks arranging is a negative number that the user typed in a cell.
pub type ArrangerOutcome = Outcome<Arrangement, Int>

// Says that the puzzle differs from `before` only in which cells the numbers are in.
pub spec fn is_rearranged(puzzle: Puzzle, before: Puzzle) -> Bool {
  puzzle.board == before.board
    and puzzle.patterns == before.patterns
    and is_placing(puzzle.entries, before.board, before.entries)
}

spec fn is_arrangement(placed: [Entry], puzzle: Puzzle) -> Bool {
  board = puzzle.board
  is_placing(placed, board, puzzle.entries) and any point: Point {
    fits(point, board, puzzle.groups, placed)
      and has_allowed_cells(point, board.side * board.side, placed)
  }
}

pub spec fn has_no_arrangement(puzzle: Puzzle) -> Bool {
  every placed: List<Entry> { not is_arrangement(placed, puzzle) }
}

pub spec fn Arrangement.is_complete(self) -> Bool {
  @square.completes(@puzzle) and @square.is_allowed(@puzzle.entries)
}

// Whether arranging could help, as far as that shows without a search.
pub type Prospect =
  | may_help
  | nothing_to_move
  // No cell can have this number, so no placing has a completion.
  | negative(Int)

pub fn prospect(puzzle: Puzzle) -> Prospect {
  if puzzle.typed_negative() is some(number) { return :negative(number) }
  if puzzle.cell_entries().is_empty() { :nothing_to_move } else { :may_help }
}

// The placing that's being searched.
type Trial { puzzle: Puzzle, search: Search }

pub type Arranger {
  pub readonly puzzle: Puzzle,
  rng: Rng,
  placings: Placings,
  trial: Trial? = none,
  // How many attempts a round of a trial has, if it moves a number.
  attempts: Size = 1,
  has_passed_over: Bool = false,
}
  claim @placings.board == @puzzle.board and @placings.typed == @puzzle.entries
  claim if @trial is some(trial) { is_rearranged(trial.puzzle, @puzzle) }
  // Until it passes over a placing, it has left behind only those that have no completion.
  claim every placed: List<Entry> {
    if is_arrangement(placed, @puzzle) and not @has_passed_over {
      @placings.has_ahead(placed) or (@trial is some(trial) and trial.puzzle.entries == placed)
    }
  }

pub fn Arranger.new(take puzzle: Puzzle, seed: u64) -> Arranger {
  claim result.puzzle == old puzzle

  Arranger { placings: Placings(puzzle.board, puzzle.entries), puzzle, rng: random.new(seed) }
}

// Moving nothing is best, so that placing isn't passed over until this much time has gone.
const time_in_place = 1s

// A round is as long as one of a plain search, so that a key stops it as soon.
const effort_per_round = full_attempts * effort_per_attempt

// Runs one round, and returns none if the search should go on.
pub fn Arranger.advance(edit self, elapsed: Duration) -> ArrangerOutcome? {
  claim @puzzle == old @puzzle
  claim (result is some(:out_of_time)) == (elapsed >= time_limit)
  claim match result {
    some(:found(found)) => is_rearranged(found.puzzle, @puzzle) and found.is_complete()
    some(:exhausted) => has_no_arrangement(@puzzle)
    some(:blocked(_) | :too_large | :stopped) => false
    some(:out_of_time) | none => true
  }

  if elapsed >= time_limit { return :out_of_time }

  // These are rough costs, as measured against trying a number in a cell.
  step_effort = 5 * @puzzle.board.spot_count()
  solving_effort = 2 * step_effort * @puzzle.board.spot_count()
  var effort = 0
  while effort < effort_per_round {
    if @trial is not none {
      if @continue_trial(elapsed) is some(found) { return :found(found) }
      effort += solving_effort
      if @trial is some(trial) { effort += trial.search.attempts * effort_per_attempt }
    } else if not @placings.is_done() {
      effort += step_effort
      placed = @placings.step(edit @rng) else continue
      effort += solving_effort
      attempts = if @placings.moves == 0 { full_attempts } else { @attempts }
      @trial = start_trial(@puzzle, placed, Search.for_placing(@rng.next(), attempts))
    } else if @has_passed_over {
      // There's time left, so go through them again and try harder.
      @placings = Placings(@puzzle.board, @puzzle.entries)
      (@attempts, @has_passed_over) = (full_attempts, false)
    } else {
      return :exhausted
    }
  }

  none
}

// Returns none if the placing is contradictory.
fn start_trial(puzzle: Puzzle, placed: [Entry], take search: Search) -> Trial? {
  Trial { puzzle: puzzle.without_entries().with_entries(placed) catch _ { return none }, search }
}

// Drops the trial once it's ruled out, or has had its turn.
fn Arranger.continue_trial(edit self, elapsed: Duration) -> Arrangement? {
  edit trial = @trial else return none
  match trial.search.advance(trial.puzzle, elapsed) {
    some(:found(square)) => return arrangement(@puzzle, trial.puzzle, square)
    some(:blocked(_) | :exhausted) => {}
    none if not trial.search.has_tried_each_window() => return none
    none if @placings.moves == 0 and elapsed < time_in_place => return none
    none | some(:too_large | :out_of_time | :stopped) => @has_passed_over = true
  }

  @trial = none
  none
}

fn arrangement(before: Puzzle, take puzzle: Puzzle, take square: Square) -> Arrangement {
  Arrangement { moves: moves_between(before.entries, puzzle.entries), puzzle, square }
}
