// A plain account of a puzzle, which shares no arithmetic with the program. It answers every
// question by the rank of a matrix, modulo a large prime. That's only wrong if the prime happens to
// divide a minor, so it's one that has nothing to do with the powers of two at an Int's limits.
import big { Integer }
import ./board { Board, Group, Spot }
import ./fraction { Fraction }
import ./puzzle { Entry }

const prime: i128 = 1_732_050_807_568_877_293

// Each row has a factor for each spot, and then a constant.
pub type Model { spot_count: Size, rows: List<List<Int>> }

pub fn Model.new(board: Board, groups: [Group], entries: [Entry]) -> Model {
  var model = Model { spot_count: board.side * board.side + 1, rows: [] }
  for group in groups {
    var row = List.filled(model.spot_count + 1, 0)
    for cell in group { row[cell] = 1 }
    row[model.spot_count - 1] = -1
    model.rows.push(row)
  }

  for entry in entries { model = model.fixing(entry.spot, entry.value) }
  model
}

pub fn Model.fixing(self, spot: Spot, numerator: Int, denominator: Int = 1) -> Model {
  var row = List.filled(@spot_count + 1, 0)
  row[spot] = denominator
  row[@spot_count] = numerator
  Model { ..self, rows: @rows + [row] }
}

pub fn Model.fixing_fraction(self, spot: Spot, value: Fraction) -> Model {
  @fixing(spot, residue(value.numerator), residue(value.denominator))
}

fn residue(number: Integer) -> Int {
  number.div_rem_floor(Integer.from_i128(prime))?.remainder.to_int() else panic("the prime fits")
}

fn Model.rank(self, column_count: Size) -> Size {
  var rows = @rows.map(row => row.map(number => i128(number) % prime)), rank = 0
  for column in 0..column_count {
    pivot = rows.swap_remove(rows.find_where(row => row[column] != 0) else continue)
    rank += 1
    for edit row in rows {
      factor = row[column]
      if factor == 0 { continue }
      for i in 0..column_count {
        row[i] = (row[i] * pivot[column] - pivot[i] * factor) % prime
      }
    }
  }

  rank
}

pub fn Model.is_possible(self) -> Bool { @rank(@spot_count) == @rank(@spot_count + 1) }

pub fn Model.freedom(self) -> Size { @spot_count - @rank(@spot_count) }

pub fn Model.is_forced(self, spot: Spot) -> Bool { @fixing(spot, 0).freedom() == @freedom() }

// Returns where each spot goes when rows and columns are traded. The total has neither.
pub fn transposed_spots(board: Board) -> List<Spot> {
  var spots = List<Spot>()
  for row in 0..board.side {
    for column in 0..board.side { spots.push(column * board.side + row) }
  }

  spots + [board.total()]
}

pub fn transposed(board: Board, entries: [Entry]) -> List<Entry> {
  spots = transposed_spots(board)
  entries.map(entry => Entry { spot: spots[entry.spot], value: entry.value })
}
