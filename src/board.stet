// The places that hold a number.

// Eight rows are as many as fit on a terminal of 24 lines.
pub type Side = Int where 3 <= it <= 8

// The cells are numbered from 0 in reading order, and the shared total comes after the last one.
pub type Spot = Size

// Cells that have to add up to the total.
pub type Group = List<Spot>

pub data Board { side: Side }

pub fn Board.cell(self, row: Size, column: Size) -> Spot { row * @side + column }

pub fn Board.cell_count(self) -> Size { @side * @side }

pub fn Board.total(self) -> Spot { @cell_count() }

pub fn Board.spot_count(self) -> Size { @cell_count() + 1 }

// Returns the spot that trades places with this one when rows become columns. The total stays.
pub fn Board.flipped(self, spot: Spot) -> Spot {
  claim result == @opposite(spot)

  if spot < @cell_count() { @cell(spot % @side, spot / @side) } else { spot }
}

// Where a flip takes a spot, in the terms of the claims.
pub spec fn Board.opposite(self, spot: Int) -> Int {
  claim every row in 0..@side {
    every column in 0..@side {
      if spot == row * @side + column { result == column * @side + row }
    }
  } by {
    cases @side
  }

  claim if 0 <= spot < @side * @side { 0 <= result < @side * @side } else { result == spot } by {
    cases @side
  }

  if 0 <= spot < @side * @side { spot % @side * @side + spot / @side } else { spot }
}

pub proof fn Board.flips_back(self) {
  claim every spot: Int { @opposite(@opposite(spot)) == spot }
}

pub spec fn Board.is_group(self, cells: [Spot]) -> Bool {
  cells.size > 0
    and cells.all_distinct(cell => cell)
    and every cell in cells { cell < @side * @side }
}

pub fn Board.check_group(self, cells: [Spot]) {
  claim @is_group(cells)

  if cells.is_empty() { panic("a group has a cell") }
  for at, cell in cells {
    if cell >= @cell_count() or cells[..at].has(cell) {
      panic("a group's cells are distinct, and on the board")
    }
  }
}

pub fn column_name(column: Size) -> Str { "ABCDEFGH"[column..column + 1] }

// Cells are named as in a spreadsheet.
pub fn Board.name(self, spot: Spot) -> Text {
  if spot == @total() { "Total" } else { "{column_name(spot % @side)}{spot / @side + 1}" }
}

expect [0, 1, 4, 15, 16].map(spot => Board { side: 4 }.name(spot))
  == ["A1", "B1", "A2", "D4", "Total"]

expect [0, 1, 4, 7, 13, 15, 16].map(spot => Board { side: 4 }.flipped(spot))
  == [0, 4, 1, 13, 7, 15, 16]
