import ./board { Board, Group, Side }
import ./patterns { Pattern, built_in }
import ./plain_squares { expect_fits }
import ./samples { ramanujan_birthday, random_blank, sample }

// Gives the search this many rounds before its time is up.
fn outcome(puzzle: Puzzle, rounds: Int = 16, start: Search = Search(7)) -> SearchOutcome {
  var search = copy start
  for round in 0..=rounds {
    if search.advance(puzzle, time_limit * round / rounds) is some(ended) { return ended }
  }

  panic("it went on past its time")
}

// Checks what was found, and returns its cells.
fn completion(puzzle: Puzzle, ended: SearchOutcome) -> List<Int> {
  :found(square) = ended else panic("it found nothing")
  numbers = expect_fits(square, puzzle).map(number => Int(number))
  copy numbers[..numbers.size - 1]
}

fn solved(puzzle: Puzzle) -> List<Int> { completion(puzzle, outcome(puzzle)) }

test "a blank square gets the numbers from 1 up" {
  side = each(3..=8)
  expect solved(sample(side)).sorted() == List.filled_by(side * side, i => i + 1)
}

test "birthdays, years and tight totals are completed" {
  _ = solved(sample(4, ramanujan_birthday, ["Corners", "Center", "Corner blocks"]))
  _ = solved(sample(4, "A1=28 B1=11 C1=20 D1=0"))
  _ = solved(sample(5, ramanujan_birthday, ["Broken diagonals"]))
  _ = solved(sample(8, "Total=2027"))
  expect solved(sample(5, "Total=60")).min() == 0
}

test "a birthday that repeats a number is completed" {
  birthday = "A1=11 B1=11 C1=19 D1=90"
  _ = solved(sample(4, birthday))
  _ = solved(sample(4, birthday, ["Corners", "Center", "Corner blocks"]))
  _ = solved(sample(each(4..=8), "A1=20 B1=20 C1=20"))
}

test "three 3s in a row leave just enough numbers for the other rows" {
  threes = sample(3, "A1=3 B1=3 C1=3")
  rows_only = threes.with_patterns(threes.patterns.filter(pattern => pattern.name == "Rows"))
  expect solved(rows_only)[3..].sorted() == [0, 1, 2, 4, 5, 6]
}

test "a square that needs a 0 is found with the total open" {
  expect solved(sample(3, "A1=3 B1=4")) == [3, 4, 8, 10, 5, 0, 2, 6, 7]
}

test "a long birthday beside a small number is completed on 3×3" {
  _ = solved(sample(3, "A1=7 B1={each(19871222, 221287)}"))
}

test "a square that's already finished is its own completion, however large its numbers" {
  _ = solved(sample(3, "A1=1000000000000000002 B1=1000000000000000007 C1=1000000000000000006"))
}

test "only the search for a placing tries the last choice with numbers that are too large" {
  puzzle = sample(3, "A1=1 B2={1 << 50}")
  expect outcome(puzzle) is :too_large
  _ = completion(puzzle, outcome(puzzle, start: Search.for_placing(7, attempts: 1)))
}

test "a search that's cut short says only that" {
  puzzle = sample(7, "", ["Broken diagonals"])
  expect outcome(puzzle, rounds: 1) is :out_of_time
  _ = solved(puzzle)
}

test "it says that there's none once it has tried everything" {
  // The two lower corners would have to add up to 3, and 1, 2 and 3 are taken.
  expect outcome(sample(4, "A1=90 B1=1 C1=2 D1=3")) is :exhausted
}

test "the largest numbers that it takes don't overflow, and larger ones are declined" {
  set_time_limit(120s)
  limit = 1 << 48
  for typed in ["A1={limit}", "Total={limit}", "A1={limit / 2} Total={-limit / 2}"] {
    puzzle = sample(4, typed)
    for round in [0, stretches.size - 1, stretches.size] {
      var search = Search { ..Search(1), round }
      expect search.advance(puzzle, 0s) is not some(:too_large)
    }
  }

  expect outcome(sample(4, "A1={limit + 1}")) is :too_large
}

// Tries each number that no cell has yet in each cell that wasn't typed. A cell that's in no group
// can take any that's left over.
fn can_complete(groups: [Group], total: Int, edit cells: [Int?], at: Size) -> Bool {
  for group in groups {
    sum = group.sum(cell => cells[cell] else 0)
    if sum > total or (sum < total and group.all(cell => cells[cell] is not none)) { return false }
  }

  if at == cells.size { return true }
  if cells[at] is not none or not groups.any(group => group.has(at)) {
    return can_complete(groups, total, edit cells, at + 1)
  }

  for number in 0..=total {
    if cells.has(number) { continue }
    cells[at] = number
    is_complete = can_complete(groups, total, edit cells, at + 1)
    cells[at] = none
    if is_complete { return true }
  }

  false
}

fn small_puzzle(edit rng: Rng, total: Int) -> Puzzle {
  blank = random_blank(edit rng, 3, usual_chance: 0.5, other_chance: 0.08)
  var puzzle = blank.with_entries([Entry { spot: 9, value: total }]) catch _ {
    sample(3, "Total={total}")
  }

  for _ in 0..rng.below(4) {
    puzzle = puzzle.with_entries([Entry { spot: rng.below(9), value: rng.below(10) }]) catch _ {
      continue
    }
  }

  puzzle
}

fn has_square(puzzle: Puzzle, total: Int) -> Bool {
  var cells = List.filled_by(puzzle.board.cell_count(), cell => puzzle.typed(cell))
  can_complete(puzzle.groups, total, edit cells, 0)
}

// Returns how the search ended.
fn expect_as_tried(puzzle: Puzzle, total: Int) -> Text {
  ended = outcome(puzzle)
  if has_square(puzzle, total) {
    _ = completion(puzzle, ended)
  } else {
    expect ended is :blocked(_) | :exhausted
  }

  ended.name
}

test "it finds a square exactly when trying every number does" {
  set_time_limit(120s)
  var rng = random.new(2027), endings = Map<Text, Int>()
  for _ in 0..1500 {
    total = rng.between(6, 16)
    endings.increment(expect_as_tried(small_puzzle(edit rng, total), total))
  }

  for name in ["found", "blocked", "exhausted"] { expect (endings.get(name) else 0) >= 50 }
}

test "under a birthday on 4×4, it finds a square exactly when trying every number does" {
  set_time_limit(120s)
  has_repeat = each(false, true)
  var rng = random.new(1887), endings = Map<Text, Int>()
  for _ in 0..150 {
    var numbers = rng.sample(List.filled_by(20, number => number), 6)
    if has_repeat { numbers[rng.between(1, 5)] = numbers[0] }
    typed = List.filled_by(6, cell => "{Board { side: 4 }.name(cell)}={numbers[cell]}").join(" ")
    endings.increment(expect_as_tried(sample(4, typed), numbers[..4].sum()))
  }

  for name in ["found", "blocked", "exhausted"] { expect (endings.get(name) else 0) >= 10 }
}

test "with typed repeats and forced numbers, it finds a square just when trying every number does" {
  set_time_limit(120s)
  var rng = random.new(1111), endings = Map<Text, Int>()
  for _ in 0..3000 {
    total = rng.between(4, 16)
    var puzzle = small_puzzle(edit rng, total)
    repeated = rng.below(total / 2)
    for spot in rng.sample(List.filled_by(9, cell => Size(cell)), rng.between(2, 5)) {
      value = puzzle.value(spot)?.to_int() else repeated
      if value >= 0 {
        puzzle = puzzle.with_entries([Entry { spot, value }]) catch _ { continue }
      }
    }

    if puzzle.entries.count(entry => entry.spot < 9 and entry.value == repeated) >= 2 {
      endings.increment(expect_as_tried(puzzle, total))
    }
  }

  for name in ["found", "blocked", "exhausted"] { expect (endings.get(name) else 0) >= 20 }
}

test "with the total open, it finds a square if any small total has one" {
  set_time_limit(120s)
  var rng = random.new(1729), endings = Map<Text, Int>()
  for _ in 0..200 {
    puzzle = small_puzzle(edit rng, 12).without_entry(9)
    if puzzle.value(9) is not none { continue }
    ended = outcome(puzzle)
    if ended is :found(_) {
      _ = completion(puzzle, ended)
    } else {
      expect ended is :blocked(_) | :out_of_time
      for total in 0..=16 { expect not has_square(puzzle, total) }
    }

    endings.increment(ended.name)
  }

  for name in ["found", "blocked"] { expect (endings.get(name) else 0) >= 10 }
}

// Returns a puzzle that a square in the style of Ramanujan's completes, with some of its patterns,
// shapes and numbers. Any cells that are equal in that square are typed.
fn planted_puzzle(edit rng: Rng) -> Puzzle {
  [a, b, c, d] = List.filled_by(4, _ => rng.between(3, 60)) else panic("there are four")
  cells = [
    a,
    b,
    c,
    d,
    d + 1,
    c - 1,
    b - 3,
    a + 3,
    b - 2,
    a + 2,
    d + 2,
    c - 2,
    c + 1,
    d - 1,
    a + 1,
    b - 1,
  ]
  numbers = cells[..] + [a + b + c + d]

  board = Board { side: 4 }
  var patterns = built_in(board)
  for _ in 0..100 {
    shape = rng.sample(List.filled_by(16, cell => Size(cell)), rng.between(2, 6))
    patterns.push(Pattern { name: "Shape", groups: [shape] })
  }

  for edit pattern in patterns {
    is_met = pattern.groups.all(group => group.sum(cell => numbers[cell]) == numbers[16])
    pattern.is_chosen = is_met and rng.chance(0.7)
  }

  var spots = rng.sample(List.filled_by(17, spot => Size(spot)), rng.below(9))
  for cell, number in cells {
    if cells.count(each => each == number) > 1 { spots.push_unique(cell) }
  }

  Puzzle(board, patterns, spots.map(spot => Entry { spot, value: numbers[spot] })) catch _ {
    panic("the square fits")
  }
}

test "a puzzle that was made from a square is completed" {
  set_time_limit(120s)
  var rng = random.new(139), open_totals = 0
  for _ in 0..300 {
    puzzle = planted_puzzle(edit rng)
    _ = solved(puzzle)
    if puzzle.value(16) is none { open_totals += 1 }
  }

  expect open_totals >= 50
}

// Returns a puzzle with cells of an ordinary square, and with the total open. It has as many as
// leave that much freedom.
fn nearly_full(edit rng: Rng, side: Side, cells: [Int], freedom: Size) -> Puzzle {
  var puzzle = sample(side)
  for spot in rng.sample(List.filled_by(cells.size, cell => Size(cell)), cells.size) {
    if puzzle.freedom() == freedom { break }
    next = puzzle.with_entries([Entry { spot, value: cells[spot] }]) catch _ {
      panic("the square fits")
    }

    if next.value(next.board.total()) is none { puzzle = next }
  }

  puzzle
}

test "a puzzle with an open total and little freedom is completed, however low or high it lies" {
  set_time_limit(120s)
  side: Side = each(3..=5)
  least = each(0, 1, 100)
  var rng = random.new(u64(side + least))
  ordinary = solved(sample(side))
  for _ in 0..30 {
    step = rng.between(1, 3)
    cells = ordinary.map(number => least + (number - 1) * step)
    _ = solved(nearly_full(edit rng, side, cells, rng.between(1, 2)))
  }
}

// Every ordinary 3×3 square is its middle, plus or minus two steps. Here they and the least cell
// each have any count of digits, so that some pairs of cells leave very few squares.
fn spread_square(edit rng: Rng) -> List<Int> {
  [least, a, b] =
    List.filled_by(3, _ => rng.below(10.pow(rng.between(0, 8)))) else panic("there are three")
  (p, q) = (if rng.chance(0.5) { a } else { -a }, if rng.chance(0.5) { b } else { -b })
  [-q, p + q, -p, q - p, 0, p - q, p, -p - q, q][..].map(offset => least + a + b + offset)
}

test "any two cells of a 3×3 square are completed, with numbers of up to eight digits" {
  set_time_limit(120s)
  first: Size = each(0..8)
  var rng = random.new(u64(first))
  for second in first + 1..9 {
    var count = 0
    while count < 25 {
      cells = spread_square(edit rng)
      if Set.of(cells).size < 9 or max(cells[first], cells[second]) > 99_999_999 { continue }
      count += 1
      puzzle =
        sample(3).with_entries([first, second][..].map(spot => Entry { spot, value: cells[spot] }))

      // One attempt in a round makes this quick, and leaves less to luck.
      _ = completion(puzzle, outcome(puzzle, start: Search(rng.next(), attempts: 1)))
    }
  }
}

test "searching again finds another of the few squares around a long birthday" {
  // The first has eight squares. The second has two, and its total is known.
  puzzle = sample(3, each("A1=7 B1=19871222", "A1=1 B2=19871222"))
  var earlier: Square? = none
  for _ in 0..3 {
    ended = outcome(puzzle, start: Search(7, earlier, attempts: 1))
    _ = completion(puzzle, ended)
    :found(square) = ended else panic("it found nothing")
    expect earlier != square
    earlier = square
  }
}
