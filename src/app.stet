// The state of the workshop, and what the user can do to it. There are no ports here.
part proofs/two_flips

import ./arranger { Arranger, ArrangerOutcome, has_no_arrangement, is_rearranged }
import ./board { Board, Side, Spot }
import ./completion { has_no_completion }
import ./date
import ./draft { Mistake }
import ./obstacle { Obstacle }
import ./patterns { Pattern, chosen_groups }
import ./preview { Shift }
import ./puzzle { Entry, Puzzle, is_conflict }
import ./search { Search, SearchOutcome }
import ./square { Square }
import ./work { Snapshot, Work }

// What the keys are working on.
pub type Mode =
  | numbers
  | patterns(selected: Size)
  | drawing(cells: List<Spot>)
  | sizing
  | dating(typed: Text)
  | searching(job: Job, started: Duration)
  | titling

pub type Job = completing(Search) | arranging(Arranger)

// What the last key led to. The next key clears it.
pub type Notice =
  | mistyped(Mistake)
  | pasted
  | not_a_date
  | entry_refused(added: List<Entry>, blamed: List<Entry>)
  | pattern_refused(name: Text, blamed: List<Entry>)
  | empty_shape
  | nothing_to_nudge
  | nothing_to_undo
  | search_ended(SearchOutcome)
  | arranging_ended(ArrangerOutcome)
  | flipped
  | flip_refused(blamed: List<Entry>)
  | found_would_not_fit
  | unfinished
  | saved(file_name: Text)
  | not_saved(reason: Text)
  // The next key answers this, and does nothing else.
  | quit_question

pub type App {
  pub readonly work: Work = Work(Puzzle.blank(Board { side: 4 })),
  // These are frozen because the screen copies the App for each key.
  history: List<Frozen<Snapshot>> = [],
  pub mode: Mode = :numbers,
  // The cursor. The total is in a row of its own, below the cells.
  row: Size = 0,
  column: Size = 0,
  // What's being typed at the cursor, mistakes and all, so that no part passes for the number.
  pub draft: Text = "",
  pub card_title: Text = "",
  pub readonly notice: Notice? = none,
  // What would move with the spot at the cursor.
  pub readonly shifts: List<Shift> = [],
  pub readonly obstacle: Obstacle? = none,
}
  claim if @obstacle is not none { has_no_completion(@work.puzzle) }
  claim if @notice is some(notice) { is_true(notice, @work.puzzle) }
  claim every method {
    if @notice is some(notice) and changes_nothing(notice) {
      @work == old @work and @history == old @history
    }
  }

// A refused entry or flip changes nothing, and nor does arranging that fails or is stopped.
spec fn changes_nothing(notice: Notice) -> Bool {
  match notice {
    :entry_refused(_, _) | :flip_refused(_) | :found_would_not_fit => true
    :arranging_ended(outcome) => outcome is not :found(_)
    else => false
  }
}

// Says that what the notice tells the user is so, for the puzzle that's on the screen with it.
spec fn is_true(notice: Notice, puzzle: Puzzle) -> Bool {
  match notice {
    :entry_refused(added, blamed) => puzzle.is_blame_fair(added, blamed)
    :pattern_refused(_, blamed) => every other in blamed { puzzle.entries.has(other) }
    :search_ended(:blocked(_) | :exhausted) => has_no_completion(puzzle)
    :search_ended(:found(square)) => square.completes(puzzle) and square.is_allowed(puzzle.entries)
    :flip_refused(blamed) => puzzle.rules_out_flip(blamed)
    :arranging_ended(:exhausted) => has_no_arrangement(puzzle)
    :arranging_ended(:blocked(number)) => puzzle.has_negative(number) and has_no_arrangement(puzzle)
    else => true
  }
}

pub fn App.new() -> App {
  var app = App {}
  app.refresh()
  app
}

// Works out what would move with the cursor. Call this after each key.
pub fn App.refresh(edit self) { @shifts = preview.shifts(@work.puzzle, @cursor()) }

pub fn App.clear_notice(edit self) { @notice = none }

pub fn App.cursor(self) -> Spot {
  board = @work.puzzle.board
  if @row == board.side { board.total() } else { board.cell(@row, @column) }
}

// Moves the cursor as far as the edge allows.
pub fn App.move(edit self, down: Int, right: Int) {
  side = @work.puzzle.board.side
  last_row = if @mode is :drawing(_) { side - 1 } else { side }
  @row = (@row + down).clamp(0, last_row)
  if @row < side { @column = (@column + right).clamp(0, side - 1) }
}

// Erases the last character that was typed, or else the entry at the cursor.
pub fn App.erase(edit self) {
  // The other entries stay.
  claim every entry: Entry {
    entry.spot == @cursor()
      or @work.puzzle.entries.has(entry) == (old @work.puzzle.entries).has(entry)
  }

  spot = @cursor()
  if @draft.pop() is none and @work.puzzle.typed(spot) is not none {
    @change_to(@work.without_entry(spot))
  }
}

// Enters the number that's being typed, if there's one. Returns false if it's mistyped or
// refused.
pub fn App.enter_draft(edit self) -> Bool {
  claim if not result {
    identical(self, App { ..old self, draft: "", notice: @notice })
  }

  number = draft.number(replace(edit @draft, "")) catch mistake {
    @notice = :mistyped(mistake)
    return false
  }

  value = number else return true
  @enter(value)
}

// Changes the entry at the cursor, so that the user can watch the others follow.
pub fn App.nudge(edit self, step: Int) {
  value = @work.puzzle.typed(@cursor()) else {
    @notice = :nothing_to_nudge
    return
  }

  match value.checked_add(step) {
    some(next) => _ = @enter(next)
    none => @notice = :mistyped(:too_long)
  }
}

// Enters the date that's being typed, in place of the last one. If it isn't a date, the text stays
// to be corrected.
pub fn App.enter_date(edit self) {
  // It's entered whole, or not at all.
  claim if old @mode is :dating(typed) and date.parse(typed) is some(birthday) and @notice is none {
    @work.last_date == birthday.entries(@work.puzzle.board)
      and @work.puzzle.has_gained(old @work.puzzle, @work.last_date, old @work.last_date)
  } else {
    @work == old @work and @history == old @history
  }

  // A refusal is about this date, and doesn't blame the last one.
  claim if old @mode is :dating(typed) and @notice is some(:entry_refused(refused, blamed)) {
    date.parse(typed) is some(birthday)
      and refused == birthday.entries(@work.puzzle.board)
      and (every other in blamed { not @work.last_date.has(other) })
      and identical(self, App { ..old self, mode: :numbers, notice: @notice })
  }

  :dating(typed) = @mode else return
  birthday = date.parse(typed) else {
    @notice = :not_a_date
    return
  }

  @mode = :numbers
  added = birthday.entries(@work.puzzle.board)
  next = @work.with_date(added) catch conflict {
    @notice = :entry_refused(added, conflict.entries)
    return
  }

  @change_to(next)
}

// Enters the number at the cursor. Returns false if it's refused.
fn App.enter(edit self, value: Int) -> Bool {
  spec typed = Entry { spot: (old self).cursor(), value }
  claim if result {
    @work.has_gained_entry(old @work, typed)
  } else {
    @notice is some(:entry_refused([refused], _))
      and refused == typed
      and identical(self, App { ..old self, notice: @notice })
  }

  entry = Entry { spot: @cursor(), value }
  next = @work.with_entry(entry) catch conflict {
    @notice = :entry_refused([entry], conflict.entries)
    return false
  }

  @change_to(next)
  true
}

// Makes one change, which undo can take back.
fn App.change_to(edit self, take next: Work) {
  claim @work == old next and @notice is none

  @history.push(Frozen.of(@work.snapshot()))
  @set_work(next)
}

fn App.set_work(edit self, take next: Work) {
  if next.puzzle.board != @work.puzzle.board { (@row, @column) = (0, 0) }
  @obstacle = obstacle.find(next.puzzle)
  @work = next
  @notice = none
}

pub fn App.undo(edit self) {
  last = @history.pop() else {
    @notice = :nothing_to_undo
    return
  }

  @set_work(last.restored())
  if @mode is :patterns(selected) {
    @mode = :patterns(min(selected, @work.puzzle.patterns.size - 1))
  }
}

// Makes the rows the columns. The patterns stay, and if they rule that out, nothing changes.
pub fn App.flip(edit self) {
  claim if @notice is some(:flipped) {
    @work.is_flip_of(old @work) and (@row, @column) == (old @row, old @column)
  } else {
    identical(self, App { ..old self, notice: @notice })
      and (@notice is some(:flip_refused(_))
        or (@notice is some(:found_would_not_fit)
          and @work.found is some(kept)
          and kept.is_lopsided()))
  }

  flipped = @work.flipped() catch conflict {
    @notice = :flip_refused(conflict.entries)
    return
  }

  next = flipped else {
    @notice = :found_would_not_fit
    return
  }

  @change_to(next)
  @notice = :flipped
}

pub fn App.clear_entries(edit self) {
  @change_to(Work(@work.puzzle.without_entries()))
  (@row, @column) = (0, 0)
}

pub fn App.start_over(edit self, side: Side) {
  @change_to(Work(Puzzle.blank(Board { side })))
  (@row, @column, @mode) = (0, 0, :numbers)
}

pub fn App.go_to_next_open_spot(edit self) {
  board = @work.puzzle.board
  for distance in 1..board.spot_count() {
    spot = (@cursor() + distance) % board.spot_count()
    if @work.puzzle.value(spot) is none {
      (@row, @column) = (spot / board.side, spot % board.side)
      return
    }
  }
}

// Returns the entries that stood in the way of the last key.
pub fn App.blamed(self) -> List<Entry> {
  match @notice {
    some(:entry_refused(_, blamed) | :pattern_refused(_, blamed) | :flip_refused(blamed)) => blamed
    else => []
  }
}

pub fn App.toggle_pattern(edit self, at: Size) {
  var patterns = copy @work.puzzle.patterns
  patterns[at].is_chosen = not patterns[at].is_chosen
  _ = @choose(patterns, patterns[at].name)
}

// Returns false if the patterns are refused. `changed` names the one that differs.
fn App.choose(edit self, patterns: [Pattern], changed: Str) -> Bool {
  claim if result {
    @work.puzzle.board == old @work.puzzle.board
      and @work.puzzle.patterns == patterns
      and @work.puzzle.entries == old @work.puzzle.entries
  } else {
    @notice is some(:pattern_refused(_, blamed))
      and is_conflict(@work.puzzle.board, chosen_groups(patterns), blamed)
      and identical(self, App { ..old self, notice: @notice })
  }

  next = @work.with_patterns(copy patterns) catch conflict {
    @notice = :pattern_refused(changed, conflict.entries)
    return false
  }

  @change_to(next)
  true
}

pub fn App.start_shape(edit self) {
  @mode = :drawing([])
  @move(0, 0)  // The total can't be part of a shape.
}

pub fn App.toggle_shape_cell(edit self) {
  cell = @cursor()
  if edit @mode is :drawing(cells) {
    if cells.has(cell) { cells.retain(other => other != cell) } else { cells.push(cell) }
  }
}

// A shape that conflicts with the entries is kept, unchosen, so that it needn't be drawn again.
pub fn App.finish_shape(edit self) {
  :drawing(cells) = @mode else return
  if cells.is_empty() {
    @notice = :empty_shape
    return
  }

  var number = 1
  while @work.puzzle.patterns.any(pattern => pattern.name == "Shape {number}") { number += 1 }
  shape = Pattern { name: "Shape {number}", groups: [cells.sorted()], is_own: true }
  if not @choose(@work.puzzle.patterns + [Pattern { ..shape, is_chosen: true }], shape.name) {
    refusal = @notice
    _ = @choose(@work.puzzle.patterns + [shape], shape.name)
    @notice = refusal
  }

  @mode = :numbers
}

// The built-in patterns stay.
pub fn App.remove_shape(edit self, at: Size) {
  if not @work.puzzle.patterns[at].is_own { return }
  var patterns = copy @work.puzzle.patterns
  removed = patterns.remove(at)
  _ = @choose(patterns, removed.name)
  @mode = :patterns(min(at, patterns.size - 1))
}

// With a found square on the screen, it looks for another.
pub fn App.start_search(edit self, seed: u64, now: Duration) {
  @mode = :searching(:completing(Search(seed, @work.found)), now)
}

// With no number to move, or with a found square on the screen, it's a plain search.
pub fn App.start_arranging(edit self, seed: u64, now: Duration) {
  claim if any number: Int { @work.puzzle.has_negative(number) } {
    @notice is some(:arranging_ended(:blocked(_)))
      and identical(self, App { ..old self, notice: @notice })
  } else {
    identical(self, App { ..old self, mode: @mode })
  }

  match arranger.prospect(@work.puzzle) {
    :negative(number) => @notice = :arranging_ended(:blocked(number))
    :may_help if @work.found is none =>
      @mode = :searching(:arranging(Arranger(@work.puzzle, seed)), now)
    :may_help | :nothing_to_move => @start_search(seed, now)
  }
}

// Runs a round of the search, if there's one. `now` is on the same clock as its `started`.
pub fn App.advance_search(edit self, now: Duration) {
  // No search loses, adds or alters a number, and nothing changes until it ends.
  claim @work.puzzle == old @work.puzzle or is_rearranged(@work.puzzle, old @work.puzzle)
  claim if @mode is :searching(_, _) { identical(self, App { ..old self, mode: @mode }) }

  :searching(job, started) = edit @mode else return
  match edit job {
    :completing(search) => {
      outcome = search.advance(@work.puzzle, now - started) else return
      if outcome is :found(square) and @square() != square { @change_to(@work.with_found(square)) }
      @notice = :search_ended(outcome)
    }
    :arranging(arranger) => {
      if arranger.puzzle != @work.puzzle { panic("the puzzle changed during a search") }
      outcome = arranger.advance(now - started) else return
      if outcome is :found(arrangement) {
        @change_to(@work.rearranged(arrangement))
        @refresh()
      }

      @notice = :arranging_ended(outcome)
    }
  }

  @mode = :numbers
}

pub fn App.stop_search(edit self) {
  is_arranging = @mode is :searching(:arranging(_), _)
  @mode = :numbers
  @notice = if is_arranging { :arranging_ended(:stopped) } else { :search_ended(:stopped) }
}

// Returns the square on the screen, if it's finished.
pub fn App.square(self) -> Square? {
  claim if result is some(square) { square.completes(@work.puzzle) }
  claim if @work.found is not none { result == @work.found }

  @work.found else Square.of(@work.puzzle)
}

pub fn App.start_card(edit self) {
  if @square() is none { @notice = :unfinished } else { @mode = :titling }
}

pub fn App.is_blank(self) -> Bool {
  @work.puzzle.entries.is_empty() and @draft.is_empty() and @work.found is none
}

pub fn App.has_anything_to_lose(self) -> Bool {
  not @is_blank() or @work.puzzle.patterns.any(pattern => pattern.is_own)
}

pub fn App.ask_to_quit(edit self) { @notice = :quit_question }

pub fn App.report_paste(edit self) { @notice = :pasted }

pub fn App.report_saved(edit self, file_name: Str) { @notice = :saved(file_name) }

pub fn App.report_not_saved(edit self, reason: Str) { @notice = :not_saved(reason) }
