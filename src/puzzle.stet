// The user's choices, and what follows from them.
import ./board { Board, Group, Spot }
import ./equation { Equation }
import ./fraction { Fraction }
import ./patterns { Pattern, built_in, chosen_groups }
import ./point { Point }
import ./system { System }

// A number that the user typed.
pub data Entry { spot: Spot, value: Int }

// The user's entries that rule out a change, though they wouldn't without any one of them.
pub data Conflict { entries: List<Entry> }

// What it means for a square of numbers to fit the user's choices.
pub spec fn shares_total(point: Point, board: Board, groups: [Group]) -> Bool {
  every group in groups {
    group.sum(cell => point.at(cell)) == point.at(board.side * board.side)
  }
}

pub spec fn has_entries(point: Point, entries: [Entry]) -> Bool {
  every entry in entries { point.at(entry.spot) == entry.value * point.denominator }
}

pub spec fn is_typed(entries: [Entry], spot: Int) -> Bool {
  any entry in entries { entry.spot == spot }
}

pub spec fn fits(point: Point, board: Board, groups: [Group], entries: [Entry]) -> Bool {
  shares_total(point, board, groups) and has_entries(point, entries)
}

pub spec fn is_possible(board: Board, groups: [Group], entries: [Entry]) -> Bool {
  any point: Point { fits(point, board, groups, entries) }
}

// Says that no square has all of the entries, but that one does if any of them is left out.
pub spec fn is_conflict(board: Board, groups: [Group], entries: [Entry]) -> Bool {
  not is_possible(board, groups, entries)
    and every at in 0..entries.size { is_possible(board, groups, entries.without(at)) }
}

// A puzzle is never contradictory. Each change makes a new one, or fails with a Conflict.
pub type Puzzle {
  pub readonly board: Board,
  pub readonly patterns: List<Pattern>,
  pub readonly groups: List<Group>,
  pub readonly entries: List<Entry>,
  pub readonly system: System,
}
  claim @groups == chosen_groups(@patterns) and every group in @groups { @board.is_group(group) }
  claim every entry in @entries { entry.spot < @board.spot_count() }
  claim @system.unknown_count == @board.spot_count()
  claim every point: Point {
    @system.holds(point) == fits(point, @board, @groups, @entries)
  }
  claim is_possible(@board, @groups, @entries)

pub spec fn Puzzle.is_fitted_by(self, point: Point) -> Bool {
  fits(point, @board, @groups, @entries)
}

// Says that two squares which fit have different numbers in the spot.
pub spec fn Puzzle.is_open(self, spot: Int) -> Bool {
  any a: Point {
    any b: Point {
      @is_fitted_by(a) and @is_fitted_by(b) and not a.agrees(b, spot)
    }
  }
}

pub fn Puzzle.new(board: Board, take patterns: List<Pattern>, take entries: List<Entry>) -> Puzzle {
  claim if succeeds {
    result.board == board and result.patterns == old patterns and result.entries == old entries
  }

  claim if fails Conflict(conflict) {
    (every entry in conflict.entries { (old entries).has(entry) })
      and is_conflict(board, chosen_groups(old patterns), conflict.entries)
  }

  groups = chosen_groups(patterns)
  blank = blank_system(board, groups)
  system = holding(blank, entries) else fail Conflict { entries: needed(blank, entries) }
  proof system.has_solution()
  Puzzle { board, patterns, groups, entries, system }
}

// Returns an ordinary magic square with nothing typed in it.
pub fn Puzzle.blank(board: Board) -> Puzzle {
  patterns = built_in(board)
  groups = chosen_groups(patterns)
  system = blank_system(board, groups)
  proof system.has_solution()
  Puzzle { board, patterns, groups, entries: [], system }
}

fn blank_system(board: Board, groups: [Group]) -> System {
  claim result.unknown_count == board.spot_count()
    and every group in groups { board.is_group(group) }
  claim every point: Point { result.holds(point) == shares_total(point, board, groups) }

  var system = System(board.spot_count())
  for group in groups {
    board.check_group(group)
    is_added = system.add(Equation.summing(board.spot_count(), group, board.total()))
    if not is_added { panic("a square of zeros fits any groups") }
  }

  system
}

// Returns none if the entries are contradictory.
fn holding(start: System, entries: [Entry]) -> System? {
  claim if result is some(system) {
    system.unknown_count == start.unknown_count
      and every entry in entries { entry.spot < start.unknown_count }
  }

  claim every point: Point {
    (start.holds(point) and has_entries(point, entries))
      == (result is some(system) and system.holds(point))
  }

  var system = copy start
  for done, entry in entries {
    invariant every point: Point {
      system.holds(point) == (start.holds(point) and has_entries(point, entries[..done]))
    }

    if not system.add(Equation.fixing(system.unknown_count, entry.spot, entry.value)) {
      return none
    }
  }

  system
}

// Leaves out each of these contradictory entries that the contradiction doesn't need.
fn needed(start: System, entries: [Entry]) -> List<Entry> {
  proved require every point: Point { not (start.holds(point) and has_entries(point, entries)) }
  claim every point: Point { not (start.holds(point) and has_entries(point, result)) }
  claim every entry in result { entries.has(entry) }
  claim every at in 0..result.size { allows(start, result.without(at)) }

  var kept = copy entries
  for at in reverse 0..entries.size {
    invariant every i in at..kept.size { allows(start, kept.without(i)) }

    var others = copy kept
    _ = others.remove(at)
    if holding(start, others) is some(system) {
      proof system.has_solution()
    } else {
      prove every i in at..others.size { allows(start, others.without(i)) } by {
        allows_fewer(start, kept.without(i + 1), others.without(i))
      }

      kept = others
    }
  }

  kept
}

spec fn allows(system: System, entries: [Entry]) -> Bool {
  any point: Point { system.holds(point) and has_entries(point, entries) }
}

proof fn allows_fewer(system: System, entries: [Entry], fewer: [Entry]) {
  require allows(system, entries), every entry in fewer { entries.has(entry) }
  claim allows(system, fewer)
}

// Says that the puzzle is `before` with all of the added entries, in place of the dropped ones and
// of any in their spots.
pub spec fn Puzzle.has_gained(self, before: Puzzle, added: [Entry], dropped: [Entry]) -> Bool {
  @board == before.board and @patterns == before.patterns and every entry: Entry {
    stays = before.entries.has(entry) and not dropped.has(entry) and not is_typed(added, entry.spot)
    @entries.has(entry) == (added.has(entry) or stays)
  }
}

// Says that the blamed entries are the user's and wouldn't be replaced, that they rule out the new
// ones, and that it takes each of them.
pub spec fn Puzzle.is_blame_fair(self, added: [Entry], blamed: [Entry]) -> Bool {
  not is_possible(@board, @groups, blamed + added) and every other in blamed {
    @entries.has(other)
      and not is_typed(added, other.spot)
      and is_possible(@board, @groups, blamed.filter(each => each != other) + added)
  }
}

// Replaces the dropped entries, and any that are already in those spots. A Conflict is empty if the
// patterns alone rule out the new ones.
pub fn Puzzle.with_entries(self, added: [Entry], dropped: [Entry] = []) -> Puzzle {
  claim if succeeds { result.has_gained(self, added, dropped) }
  claim if fails Conflict(conflict) {
    @is_blame_fair(added, conflict.entries)
      and every other in conflict.entries { not dropped.has(other) }
  }

  kept = @entries.filter(
    entry => not dropped.has(entry) and not added.any(each => each.spot == entry.spot)
  )
  start = holding(blank_system(@board, @groups), added) else fail Conflict { entries: [] }
  system = holding(start, kept) else {
    blamed = needed(start, kept)
    prove every other in blamed {
      is_possible(@board, @groups, blamed.filter(each => each != other) + added)
    } by {
      if blamed.find(other) is some(at) {
        allows_fewer(start, blamed.without(at), blamed.filter(each => each != other))
      }
    }

    fail Conflict { entries: blamed }
  }

  proof system.has_solution()
  Puzzle { ..self, entries: kept + added, system }
}

pub fn Puzzle.without_entry(self, spot: Spot) -> Puzzle {
  claim result.board == @board and result.patterns == @patterns and every entry: Entry {
    result.entries.has(entry) == (@entries.has(entry) and entry.spot != spot)
  }

  Puzzle(@board, @patterns, @entries.filter(each => each.spot != spot)) catch _ {
    panic("fewer entries can't conflict")
  }
}

pub fn Puzzle.without_entries(self) -> Puzzle {
  claim result.board == @board and result.patterns == @patterns and result.entries.is_empty()

  Puzzle(@board, @patterns, []) catch _ { panic("there's no entry to conflict") }
}

pub fn Puzzle.with_patterns(self, take patterns: List<Pattern>) -> Puzzle {
  claim if succeeds {
    result.board == @board and result.patterns == old patterns and result.entries == @entries
  }

  claim if fails Conflict(conflict) {
    (every entry in conflict.entries { @entries.has(entry) })
      and is_conflict(@board, chosen_groups(old patterns), conflict.entries)
  }

  Puzzle(@board, patterns, @entries)
}

// Says that these are the numbers of `before` and no others, each where a flip takes it.
pub spec fn are_flipped_entries(entries: [Entry], board: Board, before: [Entry]) -> Bool {
  entries.size == before.size and every at, entry in entries {
    entry.value == before[at].value and entry.spot == board.opposite(before[at].spot)
  }
}

pub spec fn Puzzle.is_flip_of(self, before: Puzzle) -> Bool {
  @board == before.board
    and @patterns == before.patterns
    and are_flipped_entries(@entries, @board, before.entries)
}

// Says that the blamed entries are the user's, that no square has them once they're flipped, and
// that it takes each of them.
pub spec fn Puzzle.rules_out_flip(self, blamed: [Entry]) -> Bool {
  (every entry in blamed { @entries.has(entry) }) and any flipped: List<Entry> {
    are_flipped_entries(flipped, @board, blamed) and is_conflict(@board, @groups, flipped)
  }
}

pub fn flipped_entries(board: Board, entries: [Entry]) -> List<Entry> {
  claim are_flipped_entries(result, board, entries)

  entries.map(entry => Entry { ..entry, spot: board.flipped(entry.spot) })
}

// The patterns stay where they are, so they may rule out the flipped entries. A Conflict has its
// entries in the spots that they had before.
pub fn Puzzle.flipped(self) -> Puzzle {
  claim if succeeds { result.is_flip_of(self) }
  claim if fails Conflict(conflict) { @rules_out_flip(conflict.entries) }

  proof @board.flips_back()
  Puzzle(@board, @patterns, flipped_entries(@board, @entries)) catch conflict {
    fail Conflict { entries: flipped_entries(@board, conflict.entries) }
  }
}

pub proof fn Puzzle.flips_back(self, before: Puzzle) {
  require @is_flip_of(before)
  claim every blamed: List<Entry> { not @rules_out_flip(blamed) }
  claim every entries: List<Entry> {
    if are_flipped_entries(entries, @board, @entries) { entries == before.entries }
  }

  @board.flips_back()
}

pub fn Puzzle.typed(self, spot: Spot) -> Int? {
  claim match result {
    some(value) => @entries.has(Entry { spot, value })
    none => every entry in @entries { entry.spot != spot }
  }

  @entries.first_where(entry => entry.spot == spot)?.value
}

// Two cells of a searched square may be equal only if the user typed both.
pub fn Puzzle.may_be_equal(self, first: Spot, second: Spot) -> Bool {
  claim result == (is_typed(@entries, first) and is_typed(@entries, second))

  @typed(first) is not none and @typed(second) is not none
}

// Returns the entries without the total, which isn't a cell.
pub fn Puzzle.cell_entries(self) -> List<Entry> {
  @entries.filter(entry => entry.spot != @board.total())
}

// Returns the first negative number that the user typed in a cell, in reading order.
pub fn Puzzle.typed_negative(self) -> Int? {
  claim match result {
    some(number) => @has_negative(number)
    none => every number: Int { not @has_negative(number) }
  }

  negatives = @cell_entries().filter(entry => entry.value < 0)
  negatives.min_by(entry => entry.spot)?.value
}

// Says that the number is negative, and that the user typed it in a cell.
pub spec fn Puzzle.has_negative(self, number: Int) -> Bool {
  number < 0 and any entry in @entries {
    entry.spot < @board.side * @board.side and entry.value == number
  }
}

// Says whether the user typed the same number in two cells.
pub fn Puzzle.has_typed_repeat(self) -> Bool {
  numbers = @cell_entries().map(entry => entry.value)
  Set.of(numbers).size < numbers.size
}

// Returns the number that's typed or forced in this spot, or none if it's still open.
pub fn Puzzle.value(self, spot: Spot) -> Fraction? {
  claim if result is none and spot < @board.spot_count() { @is_open(spot) }
  claim if result is some(value) {
    every point: Point {
      if @is_fitted_by(point) { value.equals(point.at(spot), point.denominator) }
    }
  }

  @system.value(spot)
}

// Returns how many more numbers the user can choose before every spot is filled.
pub fn Puzzle.freedom(self) -> Size { @system.freedom() }
