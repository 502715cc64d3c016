// The sentences below the square. The hints that follow some of them are in status.stet.
import ./app { App, Notice }
import ./arranger { ArrangerOutcome }
import ./board { Board, Spot }
import ./draft { Mistake }
import ./obstacle { Obstacle }
import ./patterns { Pattern }
import ./placings { Move }
import ./puzzle { Entry, Puzzle }
import ./search { SearchOutcome }

// A longer list of spots has no room, so it's counted, and the square has to mark them.
const max_named = 8

const max_named_moves = 4

pub fn notice(app: App, notice: Notice) -> Text {
  board = app.work.puzzle.board
  has_square = app.work.found is not none
  match notice {
    :mistyped(made) => "Nothing was entered. {mistake(made)}"
    :pasted => "The paste was ignored. Numbers have to be typed."
    :not_a_date => "Nothing was entered. A date has three numbers, as in 22/12/1887 or 2005-03-09."
    :entry_refused([entry], blamed) =>
      "Refused: {entries(board, [entry])} {conflicts_with(board, blamed)}."
    :entry_refused(_, blamed) => "Refused: the date {conflicts_with(board, blamed)}."
    :pattern_refused(name, blamed) => "Not chosen: {name} {conflicts_with(board, blamed)}."
    :nothing_to_nudge => "Only a number that you typed can be nudged."
    :search_ended(outcome) => search_outcome(app.work.puzzle, outcome, has_square)
    :arranging_ended(outcome) => arranger_outcome(app.work.puzzle, outcome)
    :flipped => "The square was flipped, so its rows are now its columns."
    :flip_refused(blamed) => "Not flipped: once flipped, these would conflict with the chosen patterns: {entries(board, blamed)}."
    :found_would_not_fit => "Not flipped: the found square would no longer add up, since the chosen patterns don't flip with it."
    :unfinished => "A card needs a finished square. Type more numbers, or press f to find some."
    :saved(file_name) => "Saved as {file_name}, which any web browser can show or print."
    :not_saved(reason) => "The card wasn't saved: {reason}"
    :nothing_to_undo => "There's nothing to undo."
    :empty_shape => "A shape needs at least one cell. Press Space to add one."
    :quit_question => "Quit and lose this square? Press y to quit, or any other key to go back."
  }
}

table mistake(made: Mistake) -> Str {
  :too_long            => "That's more digits than an entry can have."
  :stray_mark or :date => "An entry can only have digits and a sign in front."
}

fn search_outcome(puzzle: Puzzle, outcome: SearchOutcome, has_square: Bool) -> Text {
  claim if outcome is :out_of_time | :too_large | :stopped {
    not result.contains("No square")
      and (result.contains("may still exist") or result.contains("may or may not exist"))
  }

  match outcome {
    :found(_) => "{found_numbers(puzzle)} Press s to save a card, or f to search again."
    :blocked(found) => obstacle(puzzle, found)
    :exhausted => "{none_fits(puzzle)}: every possibility was tried."
    :out_of_time if has_square =>
      "Time ran out. Another square may still exist, or this may be the only one."
    :out_of_time =>
      "Time ran out. A square may or may not exist. Press f to try again, or choose fewer patterns."
    :too_large => "These numbers are too large to search with. A square may still exist."
    :stopped if has_square => "Stopped. Another square may still exist."
    :stopped => "Stopped. A square may still exist."
  }
}

fn arranger_outcome(puzzle: Puzzle, outcome: ArrangerOutcome) -> Text {
  claim if outcome is not :found(_) {
    result.contains("No arrangement") == (outcome is :blocked(_) | :exhausted)
      and (outcome is :blocked(_) | :exhausted or result.contains("may or may not exist"))
  }

  match outcome {
    :found(found) =>
      "{moves(puzzle.board, found.moves)} {found_numbers(puzzle)} Press s to save a card."
    :blocked(number) => "No arrangement fits because {number} is negative."
    :exhausted => "No arrangement fits: every placing of your numbers was ruled out."
    :out_of_time => "Time ran out. An arrangement may or may not exist. Press a to try again, or choose fewer patterns."
    :too_large => panic("the arranger passes over such a placing, and goes on")
    :stopped => "Stopped. An arrangement may or may not exist."
  }
}

fn found_numbers(puzzle: Puzzle) -> Str {
  if puzzle.has_typed_repeat() {
    "Every number is whole, and only yours repeat."
  } else {
    "Every number is whole and distinct."
  }
}

fn moves(board: Board, made: [Move]) -> Text {
  if made.is_empty() { return "Nothing had to move." }
  if made.size > max_named_moves { return "Moved {made.size} numbers." }
  named = made.map(move => "{move.value} from {board.name(move.from)} to {board.name(move.to)}")
  "Moved {in_words(named)}."
}

fn conflicts_with(board: Board, blamed: [Entry]) -> Text {
  if blamed.is_empty() { return "conflicts with the chosen patterns alone" }
  "conflicts with {entries(board, blamed)}"
}

fn entries(board: Board, listed: [Entry]) -> Text {
  in_words(
    listed.sorted_by(entry => entry.spot).map(entry => "{board.name(entry.spot)}={entry.value}")
  )
}

// Joins items as in "A1, B1 and C1".
fn in_words(items: [Text]) -> Text {
  if items.size < 2 { return items.join("") }
  "{items[..items.size - 1].join(", ")} and {items[items.size - 1]}"
}

pub fn situation(app: App) -> Text {
  match app.mode {
    :numbers => cursor(app)
    :patterns(selected) => pattern(app.work.puzzle.board, app.work.puzzle.patterns[selected])
    :drawing(cells) => "Pick the cells that must add up to the total. You have {cells.size}."
    :dating(_) => "Type a birthday, and its numbers go in the top row."
    :searching(:arranging(_), _) => "Looking for an arrangement of your numbers…"
    :searching(:completing(_), _) => "Looking for distinct whole numbers…"
    :titling => "The card goes in the folder that you started the workshop in."
    :sizing => "How many rows, from 3 to 8? This starts a new square, and u brings this one back."
  }
}

fn pattern(board: Board, shown: Pattern) -> Text {
  count = shown.groups.size
  verb = if shown.is_chosen { "must" } else { "needn't" }
  var text = "{shown.name}: {count.with_noun("group", "groups")} that {verb} add up to the total."
  if shown.groups_to_draw().size < count { text.add(" Not all are drawn.") }
  if shown.groups[0].size != board.side {
    text.add(" A row has a different number of cells, so it's hard to have both.")
  }

  text
}

fn cursor(app: App) -> Text {
  spot = app.cursor()
  name = app.work.puzzle.board.name(spot)
  if not app.draft.is_empty() {
    if draft.mistake(app.draft) is some(made) { return mistake(made) }
    return "{name}={app.draft}  Enter accepts it, and Esc drops it."
  }

  if app.work.found is some(square) {
    return "{name} is {square.values[spot]}. The numbers that were found stay until you change something."
  }

  if app.work.puzzle.typed(spot) is some(value) { return "{name} is your {value}. {movement(app)}" }
  if app.work.puzzle.value(spot) is some(value) { return "{name} is forced to be {value}." }
  "{name} is open. {movement(app)}"
}

fn movement(app: App) -> Text {
  if app.shifts.is_empty() { return "Your other choices force it too." }
  others = app.shifts.filter(shift => shift.spot != app.cursor())
  tied = others.filter(shift => shift.is_tied).map(shift => shift.spot)
  if others.is_empty() { return "It can move alone." }
  if tied.is_empty() {
    return "If it goes up by 1, the parentheses show one way to make room."
  }

  rest = if tied.size < others.size { " The parentheses show one way to make room." } else { "" }
  subject = if tied.size > max_named {
    "{tied.size} spots"
  } else {
    spots(app.work.puzzle.board, tied)
  }

  "{subject} must move with it.{rest}"
}

fn spots(board: Board, listed: [Spot]) -> Text {
  in_words(listed.sorted().map(spot => board.name(spot)))
}

pub fn obstacle(puzzle: Puzzle, found: Obstacle) -> Text {
  board = puzzle.board
  reason: Text = match found {
    :negative(cell) => "{board.name(cell)} is negative"
    :fraction([cell]) => "{board.name(cell)} is a fraction"
    :fraction(many) if many.size > max_named => "{many.size} starred spots can't all be whole"
    :fraction(several) => "{spots(board, several)} can't all be whole"
    :twins(first, second) => "{spots(board, [first, second])} have to be equal"
    :small_total => "the total is too small"
  }

  "{none_fits(puzzle)}: {reason}."
}

// With a repeat of the user's own, to speak of distinct numbers would seem to blame that.
fn none_fits(puzzle: Puzzle) -> Str {
  if puzzle.has_typed_repeat() {
    "No square fits"
  } else {
    "No square of distinct whole numbers fits"
  }
}

pub fn freedom(count: Size) -> Text {
  if count == 0 {
    "No freedom left"
  } else {
    "{count.with_noun("free choice", "free choices")} left"
  }
}
