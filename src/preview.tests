import ./model { Model }
import ./samples { Recipe, sample }

fn described(puzzle: Puzzle, spot: Spot) -> Text {
  shifts(puzzle, spot)
    .sorted_by(shift => shift.spot)
    .map(shift => {
      mark = if shift.is_tied { "!" } else { "" }
      "{puzzle.board.name(shift.spot)}:{shift.amount}{mark}"
    })
    .join(" ")
}

test "in a 3×3 square, a corner is tied to the one opposite" {
  expect described(sample(3, "B2=5"), 0) == "A1:1! C1:-1 A2:-2 C2:2 A3:1 C3:-1!"
}

test "an entry moves what it forced, and a forced spot can't move" {
  puzzle = sample(3, "B2=5 A1=2 B1=7")
  expect described(puzzle, 1) == "B1:1! C1:-1! A2:-1! C2:1! A3:1! B3:-1!"
  expect described(puzzle, 2) == "" and described(sample(3, "B2=5 Total=15"), 4) == ""
}

test "the shifts keep every group equal and the other entries still" (recipe: Recipe, choice: u8) {
  puzzle = recipe.puzzle()
  board = puzzle.board
  spot: Spot = choice % board.spot_count()
  others = puzzle.entries.filter(entry => entry.spot != spot)
  found = shifts(puzzle, spot)
  model = Model(board, puzzle.groups, others)
  expect found.is_empty() == model.is_forced(spot)
  if found.is_empty() { return }

  expect found.any(shift => shift.spot == spot and shift.amount == Fraction.of(1))
  var moved = Model(board, puzzle.groups, [])
  for each in 0..board.spot_count() {
    shift = found.first_where(one => one.spot == each)
    amount = shift?.amount else Fraction.of(0)
    moved = moved.fixing_fraction(each, amount)
    expect shift is none or not others.any(entry => entry.spot == each)
    is_tied = not model.is_forced(each) and model.fixing(spot, 0).is_forced(each)
    expect is_tied == (shift?.is_tied else false)
  }

  expect moved.is_possible()
}
