// The sets of groups that the user can choose from.
import ./board { Board, Group }

pub data Pattern { name: Text, groups: List<Group>, is_chosen: Bool = false, is_own: Bool = false }

// Leaves out groups that would hide one another. An odd square's diagonals only meet in one cell,
// so they're both drawn.
pub fn Pattern.groups_to_draw(self) -> List<Group> {
  if @groups.size <= 2 { return @groups }
  var drawn = List<Group>()
  for group in @groups {
    if not drawn.any(other => other.any(cell => group.has(cell))) { drawn.push(group) }
  }

  drawn
}

// Returns the patterns that every board has. Those of an ordinary magic square are chosen.
pub fn built_in(board: Board) -> List<Pattern> {
  side = board.side
  last = side - 1
  rows = List.filled_by(side, row => List.filled_by(side, column => board.cell(row, column)))
  columns = List.filled_by(side, column => List.filled_by(side, row => board.cell(row, column)))
  corners = [(0, 0), (0, 1), (1, 0), (1, 1)]
  [
    Pattern { name: "Rows", groups: rows, is_chosen: true },
    Pattern { name: "Columns", groups: columns, is_chosen: true },
    Pattern { name: "Diagonals", groups: diagonals(board, 0), is_chosen: true },
    Pattern {
      name: "Broken diagonals",
      groups: List.filled_by(last, i => diagonals(board, i + 1)).flat_map(pair => pair),
    },
    Pattern {
      name: "Corners",
      groups: [corners[..].map(((row, column)) => board.cell(row * last, column * last))],
    },
    Pattern { name: "Center", groups: [center(board)] },
    Pattern {
      name: "Corner blocks",
      groups: corners[..].map(
        ((row, column)) => block(board, row * (last - 1), column * (last - 1))
      ),
    },
    Pattern {
      name: "Every 2×2 block",
      groups: List.filled_by(last * last, i => block(board, i / last, i % last)),
    },
  ]
}

// Returns the two diagonals, moved sideways by `shift` and wrapped around the edge.
fn diagonals(board: Board, shift: Size) -> List<Group> {
  side = board.side
  [
    List.filled_by(side, row => board.cell(row, (row + shift) % side)),
    List.filled_by(side, row => board.cell(row, side - 1 - (row + shift) % side)),
  ]
}

fn block(board: Board, top: Size, left: Size) -> Group {
  List.filled_by(4, i => board.cell(top + i / 2, left + i % 2))
}

// Returns the middle four cells, or a cross of five if the side is odd.
fn center(board: Board) -> Group {
  half = board.side / 2
  if board.side % 2 == 0 { return block(board, half - 1, half - 1) }
  middle = board.cell(half, half)
  [middle - board.side, middle - 1, middle, middle + 1, middle + board.side]
}

pub fn chosen_groups(patterns: [Pattern]) -> List<Group> {
  claim every pattern in patterns {
    if pattern.is_chosen {
      every group in pattern.groups { result.has(group) }
    }
  }

  claim every group in result {
    any pattern in patterns { pattern.is_chosen and pattern.groups.has(group) }
  }

  patterns.filter(pattern => pattern.is_chosen).flat_map(pattern => pattern.groups)
}
