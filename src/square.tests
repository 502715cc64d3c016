import ./model { Model, transposed_spots }
import ./samples { Recipe, sample }

fn is_accepted(typed: Str) -> Bool {
  puzzle = sample(3, typed)
  (Square.of(puzzle) else panic("it isn't finished")).has_allowed_numbers(puzzle)
}

test is_accepted {
  "A1=2 B1=7 C1=6"           => true
  "A1=1 B1=6 C1=5"           => true   // It has a 0.
  "A1=0 B1=5 C1=4"           => false  // It has a -1.
  "A1=4 B1=5 C1=6"           => false  // It has three 5s.
  "A1=20 B1=26 C1=24"        => false  // It has thirds.
  "A1=5 B1=5 C1=8"           => false  // It has two 7s as well.
  "A1=5 B1=5 C1=8 B3=7"      => false
  "A1=5 B1=5 C1=8 C3=7"      => false
  "A1=5 B1=5 C1=8 B3=7 C3=7" => true
}

fn flipped_numbers(typed: Str) -> Text? {
  square = Square.of(sample(3, typed)) else panic("it isn't finished")
  (try square.flipped()).values.map(value => "{value}").join(" ")
}

test flipped_numbers {
  "A1=2 B1=7 C1=6"    => "2 9 4 7 5 3 6 1 8 15"
  "A1=22 B1=12 C1=87" => "22 316/3 -19/3 12 121/3 206/3 87 -74/3 176/3 121"
}

test "a square flips just if its groups still add up, and then flips back" (recipe: Recipe) {
  var puzzle = recipe.puzzle()
  while puzzle.system.free_unknowns().first() is some(spot) {
    puzzle = puzzle.with_entries([Entry { spot, value: spot * spot }])
  }

  square = Square.of(puzzle) else panic("there's no freedom left")
  moved = transposed_spots(puzzle.board)
  var model = Model(puzzle.board, puzzle.groups, [])
  for spot, value in square.values { model = model.fixing_fraction(moved[spot], value) }
  expect (square.flipped() is not none) == model.is_possible()

  flipped = square.flipped() else return
  for spot, value in square.values { expect flipped.values[moved[spot]] == value }
  expect flipped.flipped() == square
}
