// The state of the workshop, and what the user can do to it. There are no ports here.
import ./board { Board, Spot }
import ./puzzle { Entry, Puzzle }

// What the last key led to. The next key clears it.
pub type Notice = too_long | entry_refused(entry: Entry, blamed: List<Entry>)

pub data App {
  puzzle: Puzzle = Puzzle.blank(Board { side: 4 }),
  // The cursor. The total is in a row of its own, below the cells.
  row: Size = 0,
  column: Size = 0,
  // The number that's being typed at the cursor.
  draft: Text = "",
  notice: Notice? = none,
}

pub fn App.cursor(self) -> Spot {
  board = @puzzle.board
  if @row == board.side { board.total() } else { board.cell(@row, @column) }
}

// Moves the cursor as far as the edge allows.
pub fn App.move(edit self, down: Int, right: Int) {
  side = @puzzle.board.side
  @row = (@row + down).clamp(0, side)
  if @row < side { @column = (@column + right).clamp(0, side - 1) }
}

pub fn App.type_digit(edit self, digit: Char) {
  longer = "{@draft}{digit}"
  if longer.to_int() is none { @notice = :too_long } else { @draft = longer }
}

pub fn App.flip_sign(edit self) {
  flipped: Text = if @draft.strip_prefix("-") is some(digits) { digits } else { "-{@draft}" }
  if flipped.size > 1 and flipped.to_int() is none { @notice = :too_long } else { @draft = flipped }
}

// Erases the last digit that was typed, or else the entry at the cursor.
pub fn App.erase(edit self) {
  if @draft.pop() is none and @puzzle.typed(@cursor()) is not none {
    @change_to(@puzzle.without_entry(@cursor()))
  }
}

// Enters the number that's being typed, if there's one. Returns false if it's refused.
pub fn App.enter_draft(edit self) -> Bool {
  value = replace(edit @draft, "").to_int() else return true
  @enter(Entry { spot: @cursor(), value })
}

fn App.enter(edit self, entry: Entry) -> Bool {
  next = @puzzle.with_entry(entry) catch conflict {
    @notice = :entry_refused(entry, conflict.entries.filter(other => other != entry))
    return false
  }

  @change_to(next)
  true
}

fn App.change_to(edit self, take next: Puzzle) { @puzzle = next }

pub fn App.go_to_next_open_spot(edit self) {
  board = @puzzle.board
  for distance in 1..board.spot_count() {
    spot = (@cursor() + distance) % board.spot_count()
    if @puzzle.value(spot) is none {
      (@row, @column) = (spot / board.side, spot % board.side)
      return
    }
  }
}

// Returns the entries that stood in the way of the last key.
pub fn App.blamed(self) -> List<Entry> {
  if @notice is some(:entry_refused(_, blamed)) { blamed } else { [] }
}
