// Puzzles for the tests of several modules.
import random { Rng }
import ./board { Board, Side }
import ./patterns { Pattern, built_in }
import ./puzzle { Entry, Puzzle }

// Returns an ordinary magic square with these patterns too, and with numbers typed as in
// "A1=22 Total=139".
pub fn sample(side: Side, typed: Str = "", extra: [Str] = []) -> Puzzle {
  board = Board { side }
  patterns = built_in(board)
    .map(each => Pattern { ..each, is_chosen: each.is_chosen or extra.has(each.name) })
  Puzzle(board, patterns, entries(board, typed))
}

pub fn entries(board: Board, typed: Str) -> List<Entry> {
  names = List.filled_by(board.spot_count(), spot => board.name(spot))
  typed.words().map(word => {
    (name, some(digits)) = word.cut('=') else panic("no = in {word}")
    Entry {
      spot: names.find_where(each => each == name) else panic("no spot {name}"),
      value: digits.to_int() else panic("no number in {word}"),
    }
  })
}

pub const ramanujan_birthday = "A1=22 B1=12 C1=18 D1=87"

// Returns a board with some of the built-in patterns and a few shapes, and nothing typed. Rows,
// Columns and Diagonals each have the usual chance of being chosen.
pub fn random_blank(
  edit rng: Rng,
  side: Side,
  usual_chance: F64 = 0.7,
  other_chance: F64 = 0.15,
) -> Puzzle {
  board = Board { side }
  var patterns = built_in(board)
  for edit pattern in patterns {
    pattern.is_chosen = rng.chance(if pattern.is_chosen { usual_chance } else { other_chance })
  }

  for _ in 0..rng.below(side) {
    cells =
      rng.sample(List.filled_by(board.cell_count(), cell => Size(cell)), rng.between(2, side + 1))
    patterns.push(Pattern { name: "Shape", groups: [cells], is_chosen: true })
  }

  Puzzle(board, patterns, [])
}

// What a generated puzzle is made from. The numbers are small, so that they often coincide.
pub data Recipe { is_larger: Bool, chosen: u8, shapes: List<u16>, typed: List<(u8, SmallNumber)> }
pub type SmallNumber = Int where -2 <= it <= 20

// Returns the recipe's board and patterns, with nothing typed.
pub fn Recipe.blank(self) -> Puzzle {
  board = Board { side: if @is_larger { 4 } else { 3 } }
  var patterns = built_in(board)
  for i, edit pattern in patterns { pattern.is_chosen = (@chosen >> i) % 2 == 1 }
  for bits in @shapes.first_items(4) {
    cells =
      List.filled_by(board.cell_count(), cell => Size(cell)).filter(cell => (bits >> cell) % 2 == 1)
    if not cells.is_empty() {
      patterns.push(Pattern { name: "Shape", groups: [cells], is_chosen: true })
    }
  }

  Puzzle(board, patterns, [])
}

pub fn Recipe.entries(self, board: Board) -> List<Entry> {
  @typed.first_items(20).map(((spot, value)) => Entry { spot: spot % board.spot_count(), value })
}

// Returns the puzzle that has each of the recipe's entries that isn't refused.
pub fn Recipe.puzzle(self) -> Puzzle {
  var puzzle = @blank()
  for entry in @entries(puzzle.board) {
    puzzle = puzzle.with_entries([entry]) catch _ { continue }
  }

  puzzle
}
