// The user's choices, and what follows from them.
import ./board { Board, Group, Spot }
import ./equation { Equation }
import ./fraction { Fraction }
import ./patterns { Pattern, built_in, chosen_groups }
import ./system { System }

// A number that the user typed.
pub data Entry { spot: Spot, value: Int }

// Entries that can't all hold with the chosen patterns, though they could without any one of them.
pub data Conflict { entries: List<Entry> }

// A puzzle is never contradictory. Each change makes a new one, or fails with a Conflict.
pub type Puzzle {
  pub readonly board: Board,
  pub readonly patterns: List<Pattern>,
  pub readonly entries: List<Entry>,
  pub readonly system: System,
}

pub fn Puzzle.new(board: Board, take patterns: List<Pattern>, take entries: List<Entry>) -> Puzzle {
  blank = blank_system(board, chosen_groups(patterns))
  system = with_entries(blank, entries) else fail Conflict { entries: needed(blank, entries) }
  Puzzle { board, patterns, entries, system }
}

// Returns an ordinary magic square with nothing typed in it.
pub fn Puzzle.blank(board: Board) -> Puzzle {
  patterns = built_in(board)
  Puzzle { board, patterns, entries: [], system: blank_system(board, chosen_groups(patterns)) }
}

fn blank_system(board: Board, groups: [Group]) -> System {
  var system = System(board.spot_count())
  for group in groups {
    is_added = system.add(Equation.summing(board.spot_count(), group, board.total()))
    if not is_added { panic("a square of zeros fits any groups") }
  }

  system
}

// Returns none if the entries are contradictory.
fn with_entries(start: System, entries: [Entry]) -> System? {
  var system = copy start
  for entry in entries {
    if not system.add(Equation.fixing(system.unknown_count, entry.spot, entry.value)) {
      return none
    }
  }

  system
}

// Leaves out each of these contradictory entries that the contradiction doesn't need.
fn needed(blank: System, entries: [Entry]) -> List<Entry> {
  var kept = copy entries
  for at in reverse 0..entries.size {
    var others = copy kept
    _ = others.remove(at)
    if with_entries(blank, others) is none { kept = others }
  }

  kept
}

// Replaces any entry that's already in that spot.
pub fn Puzzle.with_entry(self, entry: Entry) -> Puzzle {
  Puzzle(@board, @patterns, @entries.filter(each => each.spot != entry.spot) + [entry])
}

pub fn Puzzle.without_entry(self, spot: Spot) -> Puzzle {
  Puzzle(@board, @patterns, @entries.filter(each => each.spot != spot)) catch _ {
    panic("fewer entries can't conflict")
  }
}

pub fn Puzzle.with_patterns(self, take patterns: List<Pattern>) -> Puzzle {
  Puzzle(@board, patterns, @entries)
}

pub fn Puzzle.groups(self) -> List<Group> { chosen_groups(@patterns) }

pub fn Puzzle.typed(self, spot: Spot) -> Int? {
  @entries.first_where(entry => entry.spot == spot)?.value
}

// Returns the number that's typed or forced in this spot, or none if it's still open.
pub fn Puzzle.value(self, spot: Spot) -> Fraction? { @system.value(spot) }

// Returns how many more numbers the user can choose before every spot is filled.
pub fn Puzzle.freedom(self) -> Size { @system.freedom() }
