// Every kind of key in one long session, against the plain model.
import random
import system { FakeDisk }
import /src/model { Model, transposed, transposed_spots }
import /src/obstacle
import /src/puzzle { Entry }
import /src/search
import /test/keyboard { backspace, down, escape, left, right, select_at, up }
import ./user { User, was_flipped, with_number }

with Fs, Disk, FileInfo, FileControl = FakeDisk.new()

// Types a number and a key that accepts it. Returns false if the model says that it's refused.
fn User.expect_right_entry(edit self, value: Int, key: Str) -> Bool {
  before = copy @app
  puzzle = before.work.puzzle
  entry = Entry { spot: before.cursor(), value }
  others = puzzle.entries.filter(other => other.spot != entry.spot)
  if Model(puzzle.board, puzzle.groups, others + [entry]).is_possible() {
    expect not @press("{value}\r").contains("Refused")
      and @app.work.puzzle.entries == others + [entry]
    return true
  }

  screen = @press("{value}{key}")
  expect screen.contains("Refused: {puzzle.board.name(entry.spot)}={value} conflicts with")
  expect @app.work.puzzle == puzzle and @app.work.found == before.work.found
  expect @app.cursor() == entry.spot and @app.mode is :numbers and @app.draft.is_empty()
  blamed = @app.blamed()
  expect not Model(puzzle.board, puzzle.groups, blamed + [entry]).is_possible()
  for other in blamed {
    expect screen.contains("{puzzle.board.name(other.spot)}={other.value}")
  }

  false
}

// Presses t, and checks that a second one brings the square back. Returns false if the model says
// that the flip is refused.
fn User.expect_right_flip(edit self) -> Bool {
  (before, numbers) = (copy @app, @numbers())
  puzzle = before.work.puzzle
  entries = transposed(puzzle.board, puzzle.entries)
  moved = transposed_spots(puzzle.board)
  var model = Model(puzzle.board, puzzle.groups, entries)
  for spot, number in numbers {
    if before.work.found is not none and number is some(text) {
      model = with_number(model, moved[spot], text)
    }
  }

  screen = @press("t")
  expect @app.work.puzzle.patterns == puzzle.patterns and @app.cursor() == before.cursor()
  if not model.is_possible() {
    expect screen.contains("Not flipped") and @app.work.puzzle == puzzle and @numbers() == numbers
    return false
  }

  expect screen.contains(was_flipped) and @app.work.puzzle.entries == entries
  flipped = @expect_right_numbers()
  for spot, number in numbers {
    expect before.work.found is none or flipped[moved[spot]] == number
  }

  expect @press("t").contains(was_flipped) and @numbers() == numbers
  expect @app.work.puzzle.entries == puzzle.entries and @app.work.found == before.work.found
  _ = @press("u")
  expect @numbers() == flipped
  true
}

// Returns keys that move the cursor or change the puzzle, and end back at the numbers.
fn some_command(edit rng: random.Rng) -> Text {
  arrows = [up, down, left, right]
  match rng.below(12) {
    0 => "{select_at(rng.below(10))}{if rng.chance(0.8) { " " } else { backspace }}\t"
    1 => "n{List.filled_by(rng.between(1, 4), _ => " {arrows[rng.below(2) * 2 + 1]}").join("")} \r{escape}"
    2 => ["c", "z3", "z3", "z4"][rng.below(4)]
    3 | 4 => "u"
    5 => [backspace, "<", ">"][rng.below(3)]
    else => arrows[rng.below(4)]
  }
}

test "through a long session, the screen and the cards agree with the model" {
  set_time_limit(120s)
  var rng = random.new(each(1..=3)), user = User {}, seen = Map<Text, Int>()
  _ = user.press("z3")
  for _ in 0..600 {
    screen = match rng.below(10) {
      0..=3 => {
        key = ["\r", "\t", "c", "u", "f", "s", "z", "n", ">", up][rng.below(10)]
        if not user.expect_right_entry(rng.between(-1, 20), key) { seen.increment("refused") }
        user.press("")
      }
      4 => {
        _ = user.press(if rng.chance(0.5) { "f" } else { "a" })
        _ = user.wait(1ms)
        user.wait(search.time_limit)
      }
      else => user.press(some_command(edit rng))
    }

    expect user.app.obstacle == obstacle.find(user.app.work.puzzle)
    if screen.contains("No square") {
      expect user.app.obstacle is not none or user.app.notice is some(:search_ended(:exhausted))
      seen.increment("ruled out")
    }

    if screen.contains("Moved ") { seen.increment("moved") }
    if user.app.work.found is not none { seen.increment("found") }
    if rng.chance(0.2) {
      seen.increment(if user.expect_right_flip() { "flipped" } else { "not flipped" })
    }

    numbers = user.expect_right_numbers()
    if rng.chance(0.3) and user.expect_right_card(numbers) { seen.increment("saved") }
  }

  for name in ["refused", "ruled out", "found", "saved", "flipped"] {
    expect (seen.get(name) else 0) >= 10
  }

  expect seen.has("moved") and seen.has("not flipped")
}
