// What the user has made so far, which changes as a whole and is what undo brings back.
import ./arranger { Arrangement }
import ./board { Board, Group, Spot }
import ./patterns { Pattern, chosen_groups }
import ./placings { after_moves }
import ./puzzle { Entry, Puzzle, are_flipped_entries, flipped_entries }
import ./square { Square }

// Each change makes a new one, or fails with the puzzle's Conflict.
pub type Work {
  pub readonly puzzle: Puzzle,
  // The entries that are left of the last date, wherever they've moved. The next date drops them.
  pub readonly last_date: List<Entry> = [],
  // The completion that the last search found, until the puzzle changes. It follows a flip.
  pub readonly found: Square? = none,
}
  claim is_up_to_date(@last_date, @found, @puzzle.board, @puzzle.groups, @puzzle.entries)

// Says that what's left of the date is among the entries, and that a found square fits.
spec fn is_up_to_date(
  last_date: [Entry],
  found: Square?,
  board: Board,
  groups: [Group],
  entries: [Entry],
) -> Bool {
  (every entry in last_date { entries.has(entry) })
    and if found is some(square) {
      square.board == board
        and square.groups == groups
        and square.keeps(entries)
        and square.is_allowed(entries)
    }
}

pub fn Work.new(take puzzle: Puzzle) -> Work { Work { puzzle } }

// Says that the work is `before` with the entry, in place of any in its spot. A number that's typed
// over is no longer the date's, even if its value is the same.
pub spec fn Work.has_gained_entry(self, before: Work, added: Entry) -> Bool {
  @puzzle.has_gained(before.puzzle, [added], []) and every entry: Entry {
    @last_date.has(entry) == (before.last_date.has(entry) and entry.spot != added.spot)
  }
}

pub fn Work.with_entry(self, entry: Entry) -> Work {
  claim if succeeds { result.has_gained_entry(self, entry) }

  Work { puzzle: @puzzle.with_entries([entry]), last_date: @date_outside(entry.spot) }
}

pub fn Work.without_entry(self, spot: Spot) -> Work {
  Work { puzzle: @puzzle.without_entry(spot), last_date: @date_outside(spot) }
}

fn Work.date_outside(self, spot: Spot) -> List<Entry> {
  @last_date.filter(entry => entry.spot != spot)
}

// The date's entries take the place of the last one's.
pub fn Work.with_date(self, date: [Entry]) -> Work {
  Work { puzzle: @puzzle.with_entries(date, dropped: @last_date), last_date: copy date }
}

pub fn Work.with_patterns(self, take patterns: List<Pattern>) -> Work {
  Work { puzzle: @puzzle.with_patterns(patterns), last_date: @last_date }
}

pub fn Work.with_found(self, take square: Square) -> Work {
  proved require square.completes(@puzzle) and square.is_allowed(@puzzle.entries)

  Work { ..self, found: square }
}

pub fn Work.rearranged(self, arrangement: Arrangement) -> Work {
  proved require arrangement.is_complete()

  last_date = after_moves(@last_date, arrangement.moves, arrangement.puzzle.entries)
  Work { puzzle: arrangement.puzzle, last_date, found: arrangement.square }
}

pub spec fn Work.is_flip_of(self, before: Work) -> Bool {
  @puzzle.is_flip_of(before.puzzle)
    and are_flipped_entries(@last_date, @puzzle.board, before.last_date)
    and match before.found {
      some(unflipped) => @found is some(square) and square.is_flip_of(unflipped)
      none => @found is none
    }
}

// Returns none if the found square would no longer add up. To drop that square would lose it, as a
// second flip can't bring it back.
pub fn Work.flipped(self) -> Work? {
  claim if succeeds {
    match result {
      some(flipped) => flipped.is_flip_of(self)
      none => @found is some(square) and square.is_lopsided()
    }
  }

  puzzle = @puzzle.flipped()
  last_date = flipped_entries(puzzle.board, @last_date)
  unflipped = @found else return Work { puzzle, last_date }
  square = try unflipped.flipped()
  proof square.follows_flip(unflipped, puzzle, @puzzle)
  Work { puzzle, last_date, found: square }
}

// A Work as it's kept for undo, without the puzzle's equations, which take far more memory.
pub type Snapshot {
  board: Board,
  patterns: List<Pattern>,
  entries: List<Entry>,
  last_date: List<Entry>,
  found: Square?,
}
  claim is_up_to_date(@last_date, @found, @board, chosen_groups(@patterns), @entries)

pub fn Work.snapshot(self) -> Snapshot {
  Snapshot {
    board: @puzzle.board,
    patterns: @puzzle.patterns,
    entries: @puzzle.entries,
    last_date: @last_date,
    found: @found,
  }
}

pub fn Snapshot.restored(self) -> Work {
  puzzle = Puzzle(@board, @patterns, @entries) catch _ { panic("it was a puzzle before") }
  Work { puzzle, last_date: @last_date, found: @found }
}
