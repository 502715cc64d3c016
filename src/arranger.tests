import ./samples { ramanujan_birthday, sample }

// Gives the search this many rounds before its time is up.
fn ending(puzzle: Puzzle, rounds: Int = 300, seed: u64 = 7) -> Ending {
  var arranger = Arranger(puzzle, seed)
  for round in 0..=rounds {
    if arranger.advance(time_limit * round / rounds) is some(ended) { return ended }
  }

  panic("it went on past its time")
}

// Checks what was found by plain sums, and returns how many numbers moved.
fn moves_made(puzzle: Puzzle, ended: Ending) -> Size {
  :found(arranged, square) = ended else panic("it found nothing")
  numbers = square.values.map(value => value.numerator.to_i128() else panic("it's far too large"))
  total = puzzle.board.total()
  expect square.values.all(value => value.is_integer())
  for cell, number in numbers[..total] {
    expect number >= 0
      and (arranged.typed(cell) is not none or numbers[..total].count(each => each == number) == 1)
  }

  expect puzzle.groups.all(group => group.sum(cell => numbers[cell]) == numbers[total])
  expect arranged.entries.all(entry => numbers[entry.spot] == entry.value)
  expect arranged.patterns == puzzle.patterns and arranged.typed(total) == puzzle.typed(total)
  expect typed_numbers(arranged) == typed_numbers(puzzle)
  puzzle.entries.count(entry => not arranged.entries.has(entry))
}

fn typed_numbers(puzzle: Puzzle) -> List<Int> {
  List
    .filled_by(puzzle.board.cell_count(), cell => puzzle.typed(cell))
    .filter_map(each => each)
    .sorted()
}

fn moves_for(puzzle: Puzzle) -> Size { moves_made(puzzle, ending(puzzle)) }

test "nothing moves if there's a square as it is, even one that takes a while" {
  expect moves_for(sample(each(4..=6), ramanujan_birthday)) == 0
  expect moves_for(sample(7, ramanujan_birthday, ["Broken diagonals"])) == 0
  expect moves_for(sample(3, "A1=2 B1=7 C1=6")) == 0
}

test "one number moves if that's enough" {
  expect moves_for(sample(4, ramanujan_birthday, ["Broken diagonals"])) == 1
  expect moves_for(sample(4, "A1=1 B1=1 C1=20 D1=0")) == 1
  expect moves_for(sample(4, "A1=90 B1=1 C1=2 D1=3")) == 1
  expect moves_for(sample(5, "A1=1 B1=1 C1=20 D1=0 E1=5")) == 1
}

test "most birthdays have an arrangement on 4×4 with Broken diagonals" {
  set_time_limit(120s)
  var rng = random.new(150), found = 0
  for _ in 0..40 {
    year = rng.between(1930, 2025)
    typed = "A1={rng.between(1, 31)} B1={rng.between(1, 12)} C1={year / 100} D1={year % 100}"
    puzzle = sample(4, typed, ["Broken diagonals"])
    ended = ending(puzzle, rounds: 60)
    if ended is :found(_, _) and moves_made(puzzle, ended) <= 1 { found += 1 }
  }

  expect found >= 35
}

test "it says that there's none once it has ruled out every placing" {
  expect ending(sample(3, each("A1=3 B1=3 C1=49", "A1=5 Total=16", "A1=-1"))) is :impossible
  expect ending(sample(4, "A1=35 Total=34")) is :impossible
}

test "a placing that's passed over isn't ruled out" {
  // This has a square, and few enough placings to go through them all, but is too large to search.
  expect ending(sample(4, "A1={1 << 50}"), rounds: 20) is :out_of_time

  // This has none, but with the total open a search can't tell.
  expect ending(sample(6, "A1=1", ["Corner blocks"]), rounds: 40) is :out_of_time
}

test "a search that's cut short says only that" {
  expect ending(sample(3, "A1=3 B1=3 C1=49"), rounds: 1) is :out_of_time
}
