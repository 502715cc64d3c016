// The state of the workshop, and what the user can do to it. There are no ports here.
import ./arranger { Arranger, Ending, has_no_arrangement, is_rearranged }
import ./board { Board, Side, Spot }
import ./completion { has_no_completion }
import ./date
import ./draft { Mistake }
import ./obstacle { Obstacle }
import ./patterns { Pattern, chosen_groups }
import ./placings { Move, after_moves, moves_between }
import ./preview { Shift }
import ./puzzle { Entry, Puzzle, are_flipped_entries, flipped_entries, is_conflict, is_typed }
import ./search { Outcome, Search }
import ./square { Square }

// What the keys are working on.
pub type Mode =
  | numbers
  | patterns(selected: Size)
  | drawing(cells: List<Spot>)
  | sizing
  | dating(typed: Text)
  | searching(job: Job, started: Duration)
  | titling

pub type Job = completing(Search) | arranging(Arranger)

// What the last key led to. The next key clears it.
pub type Notice =
  | mistyped(Mistake)
  | pasted
  | not_a_date
  | entry_refused(added: List<Entry>, blamed: List<Entry>)
  | pattern_refused(name: Text, blamed: List<Entry>)
  | empty_shape
  | nothing_to_nudge
  | nothing_to_undo
  | searched(Outcome)
  | search_stopped
  | arranged(List<Move>)
  | not_arranged(Setback)
  | flipped
  | flip_refused(blamed: List<Entry>)
  | found_would_not_fit
  | unfinished
  | saved(file_name: Text)
  | not_saved(reason: Text)
  // The next key answers this, and does nothing else.
  | quit_question

pub type Setback = impossible | negative(Int) | out_of_time | stopped

// What undo goes back to. A whole Puzzle would take far more memory.
type Snapshot {
  board: Board,
  patterns: List<Pattern>,
  entries: List<Entry>,
  last_date: List<Entry>,
  found: Square?,
}
  claim every entry in @last_date { @entries.has(entry) }
  claim if @found is some(square) {
    square.board == @board
      and square.groups == chosen_groups(@patterns)
      and square.keeps(@entries)
      and square.is_allowed(@entries)
  }

pub type App {
  pub readonly puzzle: Puzzle = Puzzle.blank(Board { side: 4 }),
  // The entries that are left of the last date, wherever they've moved. The next date drops them.
  last_date: List<Entry> = [],
  // The completion that the last search found, until the puzzle changes. It follows a flip.
  pub readonly found: Square? = none,
  // These are frozen because the screen copies the App for each key.
  history: List<Frozen<Snapshot>> = [],
  pub mode: Mode = :numbers,
  // The cursor. The total is in a row of its own, below the cells.
  row: Size = 0,
  column: Size = 0,
  // What's being typed at the cursor, mistakes and all, so that no part passes for the number.
  pub draft: Text = "",
  pub card_title: Text = "",
  pub readonly notice: Notice? = none,
  // What would move with the spot at the cursor.
  pub readonly shifts: List<Shift> = [],
  pub readonly obstacle: Obstacle? = none,
}
  claim every entry in @last_date { @puzzle.entries.has(entry) }
  claim if @found is some(square) {
    square.completes(@puzzle) and square.is_allowed(@puzzle.entries)
  }
  claim if @obstacle is not none { has_no_completion(@puzzle) }
  claim if @notice is some(notice) { is_true(notice, @puzzle) }
  // A refused entry or flip changes nothing, and nor does arranging that fails or is stopped.
  claim every method {
    if @notice
        is some(:entry_refused(_, _) | :flip_refused(_) | :found_would_not_fit | :not_arranged(_)) {
      @puzzle == old @puzzle
        and @last_date == old @last_date
        and @found == old @found
        and @history == old @history
    }
  }

// Says that what the notice tells the user is so, for the puzzle that's on the screen with it.
spec fn is_true(notice: Notice, puzzle: Puzzle) -> Bool {
  match notice {
    :entry_refused(added, blamed) => puzzle.is_blame_fair(added, blamed)
    :pattern_refused(_, blamed) => every other in blamed { puzzle.entries.has(other) }
    :searched(:blocked(_) | :exhausted) => has_no_completion(puzzle)
    :searched(:found(square)) => square.completes(puzzle) and square.is_allowed(puzzle.entries)
    :flip_refused(blamed) => puzzle.rules_out_flip(blamed)
    :not_arranged(:impossible) => has_no_arrangement(puzzle)
    :not_arranged(:negative(number)) => puzzle.has_negative(number) and has_no_arrangement(puzzle)
    else => true
  }
}

pub fn App.new() -> App {
  var app = App {}
  app.refresh()
  app
}

// Works out what would move with the cursor. Call this after each key.
pub fn App.refresh(edit self) { @shifts = preview.shifts(@puzzle, @cursor()) }

pub fn App.clear_notice(edit self) { @notice = none }

pub fn App.cursor(self) -> Spot {
  board = @puzzle.board
  if @row == board.side { board.total() } else { board.cell(@row, @column) }
}

// Moves the cursor as far as the edge allows.
pub fn App.move(edit self, down: Int, right: Int) {
  side = @puzzle.board.side
  last_row = if @mode is :drawing(_) { side - 1 } else { side }
  @row = (@row + down).clamp(0, last_row)
  if @row < side { @column = (@column + right).clamp(0, side - 1) }
}

// Erases the last character that was typed, or else the entry at the cursor.
pub fn App.erase(edit self) {
  spot = @cursor()
  if @draft.pop() is none and @puzzle.typed(spot) is not none {
    @change_to(@puzzle.without_entry(spot), @last_date.filter(entry => entry.spot != spot))
  }
}

// Enters the number that's being typed, if there's one. Returns false if it's mistyped or
// refused.
pub fn App.enter_draft(edit self) -> Bool {
  claim if not result {
    identical(self, App { ..old self, draft: "", notice: @notice })
  }

  number = draft.number(replace(edit @draft, "")) catch mistake {
    @notice = :mistyped(mistake)
    return false
  }

  value = number else return true
  @enter([Entry { spot: @cursor(), value }])
}

// Changes the entry at the cursor, so that the user can watch the others follow.
pub fn App.nudge(edit self, step: Int) {
  value = @puzzle.typed(@cursor()) else {
    @notice = :nothing_to_nudge
    return
  }

  match value.checked_add(step) {
    some(next) => _ = @enter([Entry { spot: @cursor(), value: next }])
    none => @notice = :mistyped(:too_long)
  }
}

// Enters the date that's being typed, in place of the last one. If it isn't a date, the text stays
// to be corrected.
pub fn App.enter_date(edit self) {
  // It's entered whole, or not at all.
  claim if old @mode is :dating(typed) and date.parse(typed) is some(birthday) and @notice is none {
    @last_date == birthday.entries(@puzzle.board)
      and @puzzle.has_gained(old @puzzle, @last_date, old @last_date)
  } else {
    @puzzle == old @puzzle
      and @last_date == old @last_date
      and @found == old @found
      and @history == old @history
  }

  claim if old @mode is :dating(_) and @notice is some(:entry_refused(_, blamed)) {
    every other in blamed { not @last_date.has(other) }
  }

  :dating(typed) = @mode else return
  birthday = date.parse(typed) else {
    @notice = :not_a_date
    return
  }

  @mode = :numbers
  added = birthday.entries(@puzzle.board)
  if @enter(added, dropped: @last_date) { @last_date = added }
}

// Enters all of these as one change, or returns false and enters none.
fn App.enter(edit self, added: [Entry], dropped: [Entry] = []) -> Bool {
  claim if result {
    @puzzle.has_gained(old @puzzle, added, dropped) and every entry: Entry {
      // A number that's typed over is no longer the date's, even if its value is the same.
      @last_date.has(entry)
        == ((old @last_date).has(entry)
          and not dropped.has(entry)
          and not is_typed(added, entry.spot))
    }
  } else {
    @notice is some(:entry_refused(refused, blamed))
      and refused == added
      and (every other in blamed { not dropped.has(other) })
      and identical(self, App { ..old self, notice: @notice })
  }

  next = @puzzle.with_entries(added, dropped) catch conflict {
    @notice = :entry_refused(added, conflict.entries)
    return false
  }

  @change_to(next, @last_date.filter(entry => next.entries.has(entry) and not added.has(entry)))
  true
}

fn App.change_to(
  edit self,
  take next: Puzzle,
  take last_date: List<Entry>,
  take found: Square? = none,
) {
  proved require every entry in last_date { next.entries.has(entry) }
  proved require if found is some(square) {
    square.completes(next) and square.is_allowed(next.entries)
  }

  claim @puzzle == old next
    and @last_date == old last_date
    and @found == old found
    and @notice is none

  snapshot = Snapshot {
    board: @puzzle.board,
    patterns: @puzzle.patterns,
    entries: @puzzle.entries,
    last_date: @last_date,
    found: @found,
  }

  @history.push(Frozen.of(snapshot))
  @show(next, last_date, found)
}

fn App.show(edit self, take next: Puzzle, take last_date: List<Entry>, take found: Square?) {
  proved require every entry in last_date { next.entries.has(entry) }
  proved require if found is some(square) {
    square.completes(next) and square.is_allowed(next.entries)
  }

  if next.board != @puzzle.board { (@row, @column) = (0, 0) }
  @obstacle = obstacle.find(next)
  @puzzle = next
  @last_date = last_date
  @found = found
  @notice = none
}

pub fn App.undo(edit self) {
  last = @history.pop() else {
    @notice = :nothing_to_undo
    return
  }

  before = Puzzle(last.board, last.patterns, last.entries) catch _ {
    panic("it was a puzzle before")
  }

  @show(before, last.last_date, last.found)
  if @mode is :patterns(selected) { @mode = :patterns(min(selected, @puzzle.patterns.size - 1)) }
}

// Makes the rows the columns. The patterns stay, and if they rule that out, nothing changes.
pub fn App.flip(edit self) {
  claim if @notice is some(:flipped) {
    @puzzle.is_flip_of(old @puzzle)
      and are_flipped_entries(@last_date, @puzzle.board, old @last_date)
      and (@row, @column) == (old @row, old @column)
      and match old @found {
        some(before) => @found is some(after) and after.is_flip_of(before)
        none => @found is none
      }
  } else {
    identical(self, App { ..old self, notice: @notice })
      and (@notice is some(:flip_refused(_))
        or (@notice is some(:found_would_not_fit) and @found is some(kept) and kept.is_lopsided()))
  }

  next = @puzzle.flipped() catch conflict {
    @notice = :flip_refused(conflict.entries)
    return
  }

  // To drop a found square that no longer fits would lose it, as a second flip can't bring it back.
  found = if @found is some(square) { square.flipped() } else { none }
  if @found is not none and found is none {
    @notice = :found_would_not_fit
    return
  }

  prove if found is some(after) { after.completes(next) and after.is_allowed(next.entries) } by {
    if found is some(after) and @found is some(before) { after.follows_flip(before, next, @puzzle) }
  }

  @change_to(next, flipped_entries(next.board, @last_date), found)
  @notice = :flipped
}

// Nothing calls this. Its claim is that two flips leave the square that there was, whether or not
// the first is refused.
pub fn is_back_after_two_flips(start: App) -> Bool {
  claim result

  var app = copy start
  app.flip()
  spec between = app
  app.flip()
  prove app.puzzle.entries == start.puzzle.entries and app.found == start.found by {
    if between.notice is some(:flipped) {
      between.puzzle.flips_back(start.puzzle)
      if between.found is some(after) and start.found is some(before) { after.flips_back(before) }
    }
  }

  app.puzzle.board == start.puzzle.board
    and app.puzzle.patterns == start.puzzle.patterns
    and app.puzzle.entries == start.puzzle.entries
    and app.found == start.found
}

pub fn App.clear_entries(edit self) {
  @change_to(@puzzle.without_entries(), last_date: [])
  (@row, @column) = (0, 0)
}

pub fn App.start_over(edit self, side: Side) {
  @change_to(Puzzle.blank(Board { side }), last_date: [])
  (@row, @column, @mode) = (0, 0, :numbers)
}

pub fn App.go_to_next_open_spot(edit self) {
  board = @puzzle.board
  for distance in 1..board.spot_count() {
    spot = (@cursor() + distance) % board.spot_count()
    if @puzzle.value(spot) is none {
      (@row, @column) = (spot / board.side, spot % board.side)
      return
    }
  }
}

// Returns the entries that stood in the way of the last key.
pub fn App.blamed(self) -> List<Entry> {
  match @notice {
    some(:entry_refused(_, blamed) | :pattern_refused(_, blamed) | :flip_refused(blamed)) => blamed
    else => []
  }
}

// Says whether the words below the square have room for an obstacle, if there's one.
pub fn App.shows_warning(self) -> Bool {
  @notice is none and @mode is not :dating(_) | :searching(_, _)
}

// Returns the cells that can't all be whole, if that's what the screen says and there are several.
pub fn App.starred(self) -> List<Spot> {
  is_told = @shows_warning() or @notice is some(:searched(:blocked(_)))
  if is_told and @obstacle is some(:fraction(cells)) and cells.size > 1 { cells } else { [] }
}

pub fn App.toggle_pattern(edit self, at: Size) {
  var patterns = copy @puzzle.patterns
  patterns[at].is_chosen = not patterns[at].is_chosen
  _ = @choose(patterns, patterns[at].name)
}

// Returns false if the patterns are refused. `changed` names the one that differs.
fn App.choose(edit self, patterns: [Pattern], changed: Str) -> Bool {
  claim if result {
    @puzzle.board == old @puzzle.board
      and @puzzle.patterns == patterns
      and @puzzle.entries == old @puzzle.entries
  } else {
    @notice is some(:pattern_refused(_, blamed))
      and is_conflict(@puzzle.board, chosen_groups(patterns), blamed)
      and identical(self, App { ..old self, notice: @notice })
  }

  next = @puzzle.with_patterns(copy patterns) catch conflict {
    @notice = :pattern_refused(changed, conflict.entries)
    return false
  }

  @change_to(next, @last_date)
  true
}

pub fn App.start_shape(edit self) {
  @mode = :drawing([])
  @move(0, 0)  // The total can't be part of a shape.
}

pub fn App.toggle_shape_cell(edit self) {
  cell = @cursor()
  if edit @mode is :drawing(cells) {
    if cells.has(cell) { cells.retain(other => other != cell) } else { cells.push(cell) }
  }
}

// A shape that conflicts with the entries is kept, unchosen, so that it needn't be drawn again.
pub fn App.finish_shape(edit self) {
  :drawing(cells) = @mode else return
  if cells.is_empty() {
    @notice = :empty_shape
    return
  }

  var number = 1
  while @puzzle.patterns.any(pattern => pattern.name == "Shape {number}") { number += 1 }
  shape = Pattern { name: "Shape {number}", groups: [cells.sorted()], is_own: true }
  if not @choose(@puzzle.patterns + [Pattern { ..shape, is_chosen: true }], shape.name) {
    refusal = @notice
    _ = @choose(@puzzle.patterns + [shape], shape.name)
    @notice = refusal
  }

  @mode = :numbers
}

// The built-in patterns stay.
pub fn App.remove_shape(edit self, at: Size) {
  if not @puzzle.patterns[at].is_own { return }
  var patterns = copy @puzzle.patterns
  removed = patterns.remove(at)
  _ = @choose(patterns, removed.name)
  @mode = :patterns(min(at, patterns.size - 1))
}

// With a found square on the screen, it looks for another.
pub fn App.start_search(edit self, seed: u64, now: Duration) {
  @mode = :searching(:completing(Search(seed, @found)), now)
}

// With no number to move, or with a found square on the screen, it's a plain search.
pub fn App.start_arranging(edit self, seed: u64, now: Duration) {
  claim if any number: Int { @puzzle.has_negative(number) } {
    @notice is some(:not_arranged(:negative(_)))
      and identical(self, App { ..old self, notice: @notice })
  } else {
    identical(self, App { ..old self, mode: @mode })
  }

  // No cell can have a negative number, so there's nothing to search for.
  if @puzzle.typed_negative() is some(number) {
    @notice = :not_arranged(:negative(number))
    return
  }

  if @found is not none or not @puzzle.has_typed_cell() { return @start_search(seed, now) }
  @mode = :searching(:arranging(Arranger(@puzzle, seed)), now)
}

// Runs a round of the search, if there's one. `now` is on the same clock as its `started`.
pub fn App.advance_search(edit self, now: Duration) {
  // No search loses, adds or alters a number, and nothing changes until it ends.
  claim @puzzle == old @puzzle or is_rearranged(@puzzle, old @puzzle)
  claim if @mode is :searching(_, _) { identical(self, App { ..old self, mode: @mode }) }

  :searching(job, started) = edit @mode else return
  match edit job {
    :completing(search) => {
      outcome = search.advance(@puzzle, now - started) else return
      if outcome is :found(square) and @square() != square {
        @change_to(@puzzle, @last_date, square)
      }

      @notice = :searched(outcome)
    }
    :arranging(arranger) => {
      if arranger.puzzle != @puzzle { panic("the puzzle changed during a search") }
      @end_arranging(arranger.advance(now - started) else return)
    }
  }

  @mode = :numbers
}

fn App.end_arranging(edit self, ending: Ending) {
  proved require ending.is_true_of(@puzzle)

  @notice = match ending {
    :found(arranged, square) => {
      moves = moves_between(@puzzle.entries, arranged.entries)
      @change_to(arranged, after_moves(@last_date, moves, arranged.entries), square)
      @refresh()
      :arranged(moves)
    }
    :impossible => :not_arranged(:impossible)
    :out_of_time => :not_arranged(:out_of_time)
  }
}

pub fn App.stop_search(edit self) {
  is_arranging = @mode is :searching(:arranging(_), _)
  @mode = :numbers
  @notice = if is_arranging { :not_arranged(:stopped) } else { :search_stopped }
}

// Returns the square on the screen, if it's finished.
pub fn App.square(self) -> Square? {
  claim if result is some(square) { square.completes(@puzzle) }
  claim if @found is not none { result == @found }

  @found else Square.of(@puzzle)
}

pub fn App.start_card(edit self) {
  if @square() is none { @notice = :unfinished } else { @mode = :titling }
}

pub fn App.is_blank(self) -> Bool {
  @puzzle.entries.is_empty() and @draft.is_empty() and @found is none
}

// Says whether quitting would lose something.
pub fn App.has_work(self) -> Bool {
  not @is_blank() or @puzzle.patterns.any(pattern => pattern.is_own)
}

pub fn App.ask_to_quit(edit self) { @notice = :quit_question }

pub fn App.report_paste(edit self) { @notice = :pasted }

pub fn App.report_saved(edit self, file_name: Str) { @notice = :saved(file_name) }

pub fn App.report_not_saved(edit self, reason: Str) { @notice = :not_saved(reason) }
