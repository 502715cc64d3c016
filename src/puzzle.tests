import random
import ./model { Model, transposed }
import ./samples { Recipe, SmallNumber, entries, ramanujan_birthday, random_blank, sample }

fn Puzzle.shown(self) -> Text {
  List
    .filled_by(@board.spot_count(), spot => if @value(spot) is some(value) {
      "{value}"
    } else {
      "."
    })
    .join(" ")
}

test "a blank magic square has the freedom that the textbooks give" {
  side = each(3..=8)
  expect Puzzle.blank(Board { side }).freedom() == side * side - 2 * side
}

test "three numbers fill a 3×3 square" {
  expect sample(3, "B2=5").shown() == ". . . . 5 . . . . 15"
  expect sample(3, "B2=5 A1=2").shown() == "2 . . . 5 . . . 8 15"
  expect sample(3, "B2=5 A1=2 B1=7").shown() == "2 7 6 9 5 1 4 3 8 15"
}

test "a forced number can be a fraction" {
  expect sample(3, "Total=16").shown() == ". . . . 16/3 . . . . 16"
}

test "a birthday and three more numbers give Ramanujan's square" {
  puzzle = sample(4, "{ramanujan_birthday} A2=88 C2=9 A3=10", ["Corners", "Corner blocks"])
  expect puzzle.shown() == "22 12 18 87 88 17 9 25 10 24 89 16 19 86 23 11 139"
}

test "a conflict leaves out the entries that have no part in it" {
  puzzle = sample(3, "A1=2 B1=7 B2=5")
  expect puzzle.with_entries([Entry { spot: 8, value: 9 }]) fails Conflict {
    entries: [Entry { spot: 0, .. }, Entry { spot: 4, .. }],
  }
}

test "typing over an entry replaces it, and erasing one opens what it forced" {
  puzzle = sample(3, "B2=5 A1=2")
  expect puzzle.with_entries([Entry { spot: 0, value: 4 }]).shown() == "4 . . . 5 . . . 6 15"
  expect puzzle.without_entry(4).shown() == "2 . . . . . . . . ."
}

test "an entry that agrees with a forced number is kept" {
  expect sample(3, "B2=5 Total=15").without_entry(4).entries
    == entries(Board { side: 3 }, "Total=15")
}

fn expect_as_modeled(puzzle: Puzzle) {
  model = Model(puzzle.board, puzzle.groups, puzzle.entries)
  expect model.is_possible() and puzzle.freedom() == model.freedom()
  for spot in 0..puzzle.board.spot_count() {
    expect (puzzle.value(spot) is not none) == model.is_forced(spot)
    value = puzzle.value(spot) else continue
    expect model.fixing_fraction(spot, value).is_possible()
  }
}

// Adds the entries as one change, and checks a refusal against the model.
fn enter(edit puzzle: Puzzle, added: [Entry]) {
  kept = puzzle.entries.filter(entry => added.all(each => each.spot != entry.spot))
  puzzle = puzzle.with_entries(added) catch conflict {
    blamed = conflict.entries
    expect not Model(puzzle.board, puzzle.groups, blamed + added).is_possible()
    for one in blamed {
      others = blamed.filter(other => other != one)
      expect kept.has(one) and Model(puzzle.board, puzzle.groups, others + added).is_possible()
    }

    return
  }

  expect puzzle.entries == kept + added
}

test "entries are filled in and refused as the model says" (recipe: Recipe) {
  var puzzle = recipe.blank()
  for entry in recipe.entries(puzzle.board) { enter(edit puzzle, [entry]) }
  expect_as_modeled(puzzle)
}

test "several entries at once are accepted or refused as the model says" (
  recipe: Recipe,
  row: [SmallNumber; 3],
) {
  var puzzle = recipe.puzzle()
  enter(edit puzzle, List.filled_by(3, spot => Entry { spot, value: row[spot] }))
  expect_as_modeled(puzzle)
}

test "entries of any size agree with the model, on every board, until it's full" {
  set_time_limit(120s)
  side = each(3..=8)
  var rng = random.new(u64(10 * side + each(0..2))), puzzle = random_blank(edit rng, side)
  while puzzle.freedom() > 0 {
    spot = Spot(rng.below(puzzle.board.spot_count()))
    value = match rng.below(5) {
      0 => puzzle.value(spot)?.to_int() else 0
      1 => Int.max_value() - rng.below(3)
      2 => Int.min_value() + rng.below(3)
      else => Int.wrap(rng.next())
    }

    if rng.chance(0.1) {
      puzzle = puzzle.without_entry(spot)
    } else {
      enter(edit puzzle, [Entry { spot, value }])
    }

    if rng.chance(0.05) { expect_as_modeled(puzzle) }
  }

  expect_as_modeled(puzzle)
}

test "a flip trades each entry's row and column, and leaves the total" {
  expect sample(4, "A1=1 B1=2 D2=3 C3=4 Total=34").flipped().entries
    == entries(Board { side: 4 }, "A1=1 A2=2 B4=3 C3=4 Total=34")
  expect sample(3, "A1=2 B1=7 C1=6").flipped().shown() == "2 9 4 7 5 3 6 1 8 15"
}

test "a flip is made or refused as the model says, and a second one undoes it" (recipe: Recipe) {
  puzzle = recipe.puzzle()
  (board, groups) = (puzzle.board, puzzle.groups)
  flipped = puzzle.flipped() catch conflict {
    blamed = conflict.entries
    expect not Model(board, groups, transposed(board, blamed)).is_possible()
    for one in blamed {
      others = transposed(board, blamed.filter(other => other != one))
      expect puzzle.entries.has(one) and Model(board, groups, others).is_possible()
    }

    return
  }

  expect flipped.entries == transposed(board, puzzle.entries)
    and flipped.patterns == puzzle.patterns
  expect_as_modeled(flipped)
  again = flipped.flipped()
  expect again.entries == puzzle.entries and again.shown() == puzzle.shown()
}
