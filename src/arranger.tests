import ./plain_squares { expect_fits, small_squares }
import ./samples { ramanujan_birthday, sample }

// Gives the search this many rounds before its time is up.
fn ending(puzzle: Puzzle, rounds: Int = 300, seed: u64 = 7) -> ArrangerOutcome {
  var arranger = Arranger(puzzle, seed)
  for round in 0..=rounds {
    if arranger.advance(time_limit * round / rounds) is some(ended) { return ended }
  }

  panic("it went on past its time")
}

// Checks what was found, and returns how many numbers moved.
fn moves_made(puzzle: Puzzle, ended: ArrangerOutcome) -> Size {
  :found(found) = ended else panic("it found nothing")
  (arranged, total) = (found.puzzle, puzzle.board.total())
  _ = expect_fits(found.square, arranged)
  expect arranged.board == puzzle.board and arranged.groups == puzzle.groups
  expect arranged.patterns == puzzle.patterns and arranged.typed(total) == puzzle.typed(total)
  expect typed_numbers(arranged) == typed_numbers(puzzle)
  puzzle.entries.count(entry => not arranged.entries.has(entry))
}

fn typed_numbers(puzzle: Puzzle) -> List<Int> {
  List
    .filled_by(puzzle.board.cell_count(), cell => puzzle.typed(cell))
    .filter_map(each => each)
    .sorted()
}

fn moves_for(puzzle: Puzzle) -> Size { moves_made(puzzle, ending(puzzle)) }

test "nothing moves if there's a square as it is, even one that takes a while" {
  expect moves_for(sample(each(4..=6), ramanujan_birthday)) == 0
  expect moves_for(sample(7, ramanujan_birthday, ["Broken diagonals"])) == 0
  expect moves_for(sample(3, "A1=2 B1=7 C1=6")) == 0
}

test "one number moves if that's enough" {
  expect moves_for(sample(4, ramanujan_birthday, ["Broken diagonals"])) == 1
  expect moves_for(sample(4, "A1=1 B1=1 C1=20 D1=0")) == 1
  expect moves_for(sample(4, "A1=90 B1=1 C1=2 D1=3")) == 1
  expect moves_for(sample(5, "A1=1 B1=1 C1=20 D1=0 E1=5")) == 1
}

test "most birthdays have an arrangement on 4×4 with Broken diagonals" {
  set_time_limit(120s)
  var rng = random.new(150), found = 0
  for _ in 0..40 {
    year = rng.between(1930, 2025)
    typed = "A1={rng.between(1, 31)} B1={rng.between(1, 12)} C1={year / 100} D1={year % 100}"
    puzzle = sample(4, typed, ["Broken diagonals"])
    ended = ending(puzzle, rounds: 60)
    if ended is :found(_) and moves_made(puzzle, ended) <= 1 { found += 1 }
  }

  expect found >= 35
}

test "it says that there's none once it has ruled out every placing" {
  expect ending(sample(3, each("A1=3 B1=3 C1=49", "A1=5 Total=16", "A1=-1"))) is :exhausted
  expect ending(sample(4, "A1=35 Total=34")) is :exhausted
}

test "a placing that's passed over isn't ruled out" {
  // This has a square, and few enough placings to go through them all, but is too large to search.
  expect ending(sample(4, "A1={1 << 50}"), rounds: 20) is :out_of_time

  // This has none, but with the total open a search can't tell.
  expect ending(sample(6, "A1=1", ["Corner blocks"]), rounds: 40) is :out_of_time
}

test "a search that's cut short says only that" {
  expect ending(sample(3, "A1=3 B1=3 C1=49"), rounds: 1) is :out_of_time
}

// Looks for the three typed numbers in each of the squares.
fn fewest_moves(puzzle: Puzzle, squares: [List<Int>]) -> Size? {
  typed = puzzle.entries.filter(entry => entry.spot < 9)
  var counts = List<Size>()
  for cells in squares {
    if not typed.all(entry => cells.has(entry.value)) { continue }
    if puzzle.typed(9) is some(total) and total != 3 * cells[4] { continue }
    mine = List
      .filled_by(9, spot => Entry { spot, value: cells[spot] })
      .filter(cell => typed.any(entry => entry.value == cell.value))
    if Set.of(cells).size - Set.of(typed.map(entry => entry.value)).size == 6
        and mine.map(cell => cell.value).sorted() == typed_numbers(puzzle) {
      counts.push(typed.count(entry => not mine.has(entry)))
    }
  }

  counts.min()
}

test "three numbers on 3×3 move as few as in any square that has them" {
  set_time_limit(120s)
  squares = small_squares(max_middle: 30, min_distinct: 7)
  var rng = random.new(333), seen = Map<Text, Int>()
  for _ in 0..800 {
    cells = rng.sample(List.filled_by(9, cell => Size(cell)), 3)
    var typed = cells.map(spot => Entry { spot, value: rng.below(12) })
    if rng.chance(0.5) {
      // If the total calls for one of the numbers in the middle, all three may have to move.
      middle = if rng.chance(0.7) { typed[0].value } else { rng.between(4, 9) }
      typed.push(Entry { spot: 9, value: 3 * middle })
    }

    puzzle = sample(3).with_entries(typed) catch _ { continue }
    ended = ending(puzzle, seed: rng.next())
    match fewest_moves(puzzle, squares) {
      some(count) => {
        expect moves_made(puzzle, ended) == count
        seen.increment("{count} moved")
      }
      none => {
        expect ended is :exhausted
        seen.increment("impossible")
      }
    }
  }

  for name in ["0 moved", "1 moved", "2 moved", "3 moved", "impossible"] {
    expect (seen.get(name) else 0) >= 3
  }
}

test "as few move if three numbers leave a free choice, and are too large for a search to settle" {
  set_time_limit(120s)
  middle = each(1_000_000_000, 1 << 50, 1 << 61)
  high = 2 * middle - 1

  // The first has just two squares, the second leaves the total open, and the third has none.
  expect moves_for(sample(3, "A1=1 B2={middle} C3={high}")) == 0
  expect moves_for(sample(3, "A1={middle} C2={high} B3=1")) == 0
  expect moves_for(sample(3, "A1=0 B2={middle} C3={2 * middle}")) == 2
}
