import ./board { Side }

fn described(side: Side, name: Str) -> Text {
  board = Board { side }
  pattern = built_in(board).first_where(each => each.name == name) else panic("no such pattern")
  pattern.groups.map(group => group.map(cell => board.name(cell)).join(" ")).join(", ")
}

test "each pattern has the cells that its name says" {
  expect described(3, "Rows") == "A1 B1 C1, A2 B2 C2, A3 B3 C3"
  expect described(3, "Columns") == "A1 A2 A3, B1 B2 B3, C1 C2 C3"
  expect described(4, "Diagonals") == "A1 B2 C3 D4, D1 C2 B3 A4"
  expect described(3, "Broken diagonals") == "B1 C2 A3, B1 A2 C3, C1 A2 B3, A1 C2 B3"
  expect described(5, "Corners") == "A1 E1 A5 E5"
  expect described(6, "Center") == "C3 D3 C4 D4"
  expect described(5, "Center") == "C2 B3 C3 D3 C4"
  expect described(5, "Corner blocks") == "A1 B1 A2 B2, D1 E1 D2 E2, A4 B4 A5 B5, D4 E4 D5 E5"
  expect described(3, "Every 2×2 block") == "A1 B1 A2 B2, B1 C1 B2 C2, A2 B2 A3 B3, B2 C2 B3 C3"
}

test "every group is on the board, and names no cell twice" {
  board = Board { side: each(3..=8) }
  for group in built_in(board).flat_map(pattern => pattern.groups) {
    expect group.all(cell => cell < board.cell_count()) and Set.of(group).size == group.size
  }
}

test "a flip trades Rows and Columns, and leaves each other pattern with the groups that it had" {
  board = Board { side: each(3..=8) }
  groups = built_in(board).map(pattern => pattern.groups.map(group => group.sorted()).sorted())
  flipped =
    groups.map(had => had.map(group => group.map(cell => board.flipped(cell)).sorted()).sorted())
  expect flipped == [groups[1], groups[0]][..] + groups[2..]
}

// Returns the cells whose row and column pass the test.
fn cells_where(side: Side, is_in: fn(Int, Int) -> Bool) -> Group {
  List.filled_by(side * side, cell => Size(cell)).filter(cell => is_in(cell / side, cell % side))
}

fn block_at(side: Side, top: Int, left: Int) -> Group {
  cells_where(side, (row, column) => top <= row <= top + 1 and left <= column <= left + 1)
}

test "on every board, each pattern has just the cells that its rule picks out" {
  side: Side = each(3..=8)
  last = side - 1
  falling = List.filled_by(
    side,
    i => cells_where(side, (row, column) => (column - row).floor_mod(side) == i),
  )
  rising =
    List.filled_by(side, i => cells_where(side, (row, column) => (row + column + 1) % side == i))
  expected: List<List<Group>> = [
    List.filled_by(side, i => cells_where(side, (row, _) => row == i)),
    List.filled_by(side, i => cells_where(side, (_, column) => column == i)),
    [falling[0], rising[0]],
    falling[1..] + rising[1..],
    [cells_where(side, (row, column) => row % last == 0 and column % last == 0)],
    [cells_where(side, (row, column) => (2 * row - last).abs() + (2 * column - last).abs() <= 2)],
    List.filled_by(4, i => block_at(side, i / 2 * (last - 1), i % 2 * (last - 1))),
    List.filled_by(last * last, i => block_at(side, i % last, i / last)),
  ]

  expect built_in(Board { side })
      .map(pattern => pattern.groups.map(group => group.sorted()).sorted())
    == expected.map(groups => groups.sorted())
}
