import random
import system { FakeDisk }
import ./model { Model, transposed }
import ./obstacle
import ./puzzle { Entry }
import /test/keyboard {
  backspace, ctrl_h, down, draw_shape, escape, go_to, idle_key, idle_keys, left, paste, right,
  select, select_at, toggle, up,
}
import ./screen/user { User, lo_shu, question, screen_after, was_flipped, with_number }

with Fs, Disk, FileInfo, FileControl = FakeDisk.new()

test "a small window says so" {
  var user = User { session: ui.Session.new((60, 10)) }
  expect user.press("").contains("Enlarge the window.")
}

test "a paste enters nothing and runs no command, and the screen says so" {
  var user = User {}
  before = user.press(each("", "5 7", "\t", "n ", "z", "f", "5a"))
  expect user.press(paste("22 12 18 87 q")).contains("Numbers have to be typed.")
  expect not user.session.has_quit() and user.press(idle_key) == before
}

test "both lines of keys fit on the screen" {
  screen = screen_after(each("", "z8"))
  first = "arrows move 0-9 type Enter OK Del erase < > nudge b date a arrange"
  second = "t flip Tab patterns n shape f find s save z size c clear u undo q quit"
  expect screen.ends_with("{first} {second}") and not screen.contains("Enlarge")
}

test "q asks before it loses a found square, and then y quits" {
  var user = User {}
  _ = user.press("22 12 18 87")
  _ = user.search()
  before = user.numbers()
  expect user.press("q").contains(question) and not user.session.has_quit()
  expect not user.press("c").contains(question) and user.numbers() == before
  expect not user.press("y{escape}").contains(question) and not user.session.has_quit()
  _ = user.press("qy")
  expect user.session.has_quit()
}

test "the question keeps the number that's being typed" {
  var user = User {}
  expect user.press("22q").contains(question) and user.app.puzzle.entries.is_empty()
  _ = user.press("{escape}\r")
  expect user.app.puzzle.entries == [Entry { spot: 0, value: 22 }]
}

test "with nothing to lose, q quits at once" {
  var user = User {}
  _ = user.press("{each("", "\t", toggle(["Rows"]), "z5", "22{escape}", "22 c", "f")}q")
  expect user.session.has_quit()
}

// These are Shift-Tab, Ctrl-Right and Ctrl-Y.
const modified_keys = ["\x1b[Z", "\x1b[1;5C", "\x19"]

test "with anything to lose q asks, and any key but y only goes back" {
  // These make an entry, a total, a number being typed, a shape, an unchosen one and a found
  // square.
  work = each(
    "22 ",
    "{go_to("Total")}34 ",
    "-",
    draw_shape("A1"),
    "{draw_shape("A1")}{select("Shape 1")} ",
    "f",
  )
  var user = User {}
  _ = user.press(work)
  _ = user.wait(1ms)
  screen = user.press(idle_key)
  for key in all_keys[..] + idle_keys[..] + modified_keys[..] + ["Y"] {
    expect user.press("q").contains(question)
    expect user.press(key) == screen and not user.session.has_quit()
  }

  var unasked = User {}
  _ = unasked.press(work)
  _ = unasked.wait(1ms)
  for _ in 0..3 { expect user.press("u") == unasked.press("u") }
}

test "q stops a search, and then asks" {
  var user = User {}
  expect user.press("22 12 18 87fq").contains(question)
  expect user.wait(search.time_limit).contains(question)
  _ = user.press("n")
  expect user.app.mode is :numbers and user.app.found is none
  expect user.app.puzzle.entries.size == 4
}

test "a paste neither asks nor answers" {
  var user = User {}
  expect not user.press("22 {paste("q")}").contains(question)
  expect user.press("q{paste("y")}").contains("have to be typed") and not user.session.has_quit()
}

const all_keys = [
  "0",
  "1",
  "7",
  "3",
  "4",
  "-",
  " ",
  " ",
  "\r",
  "\t",
  up,
  down,
  left,
  right,
  backspace,
  escape,
  "a",
  "b",
  "n",
  "z",
  "c",
  "u",
  "f",
  "t",
  "s",
  "q",
  "<",
  ">",
  ".",
  "年",
  "\u{301}",
]

test "no keys in any window make it panic" (choices: List<u8>, columns: u8, rows: u8) {
  var user = User { session: ui.Session.new((columns, rows % 50)) }
  for choice in choices.first_items(60) {
    _ = user.press(all_keys[choice % all_keys.size])
    _ = user.wait(2s)
  }
}

test "both kinds of Backspace do the same, wherever they're pressed" (choices: List<u8>) {
  // These lead to each mode, to a notice and to the question about quitting.
  start = each(
    "22",
    "22{up}",
    "22{up}u",
    "{draw_shape("A1")}{select("Shape 1")}",
    "n ",
    "z",
    "b",
    "b1/2\r",
    "f",
    "{lo_shu}sHi",
    "22q",
  )
  var usual = User {}, other = User {}
  expect usual.press(start) == other.press(start)
  for choice in choices.first_items(10) {
    expect usual.press(backspace) == other.press(ctrl_h)

    // Enter would save a card for each user, under different names.
    key = all_keys[choice % all_keys.size]
    if key == "\r" and usual.app.mode is :titling { continue }
    expect usual.press(key) == other.press(key)
  }
}

// Types a number and a key that accepts it. Returns false if the model says that it's refused.
fn User.expect_right_entry(edit self, value: Int, key: Str) -> Bool {
  before = copy @app
  puzzle = before.puzzle
  entry = Entry { spot: before.cursor(), value }
  others = puzzle.entries.filter(other => other.spot != entry.spot)
  if Model(puzzle.board, puzzle.groups, others + [entry]).is_possible() {
    expect not @press("{value}\r").contains("Refused") and @app.puzzle.entries == others + [entry]
    return true
  }

  screen = @press("{value}{key}")
  expect screen.contains("Refused: {puzzle.board.name(entry.spot)}={value} conflicts with")
  expect @app.puzzle == puzzle and @app.found == before.found
  expect @app.cursor() == entry.spot and @app.mode is :numbers and @app.draft.is_empty()
  blamed = @app.blamed()
  expect not Model(puzzle.board, puzzle.groups, blamed + [entry]).is_possible()
  for other in blamed {
    expect screen.contains("{puzzle.board.name(other.spot)}={other.value}")
  }

  false
}

// Presses t, and checks that a second one brings the square back. Returns false if the model says
// that the flip is refused.
fn User.expect_right_flip(edit self) -> Bool {
  (before, numbers) = (copy @app, @numbers())
  puzzle = before.puzzle
  entries = transposed(puzzle.board, puzzle.entries)
  moved = transposed(puzzle.board, List.filled_by(numbers.size, spot => Entry { spot, value: 0 }))
  var model = Model(puzzle.board, puzzle.groups, entries)
  for spot, number in numbers {
    if before.found is not none and number is some(text) {
      model = with_number(model, moved[spot].spot, text)
    }
  }

  screen = @press("t")
  expect @app.puzzle.patterns == puzzle.patterns and @app.cursor() == before.cursor()
  if not model.is_possible() {
    expect screen.contains("Not flipped") and @app.puzzle == puzzle and @numbers() == numbers
    return false
  }

  expect screen.contains(was_flipped) and @app.puzzle.entries == entries
  flipped = @expect_right_numbers()
  for spot, number in numbers {
    expect before.found is none or flipped[moved[spot].spot] == number
  }

  expect @press("t").contains(was_flipped) and @numbers() == numbers
  expect @app.puzzle.entries == puzzle.entries and @app.found == before.found
  _ = @press("u")
  expect @numbers() == flipped
  true
}

// Returns keys that move the cursor or change the puzzle, and end back at the numbers.
fn some_command(edit rng: random.Rng) -> Text {
  arrows = [up, down, left, right]
  match rng.below(12) {
    0 => "{select_at(rng.below(10))}{if rng.chance(0.8) { " " } else { backspace }}\t"
    1 => "n{List.filled_by(rng.between(1, 4), _ => " {arrows[rng.below(2) * 2 + 1]}").join("")} \r{escape}"
    2 => ["c", "z3", "z3", "z4"][rng.below(4)]
    3 | 4 => "u"
    5 => [backspace, "<", ">"][rng.below(3)]
    else => arrows[rng.below(4)]
  }
}

test "through a long session, the screen and the cards agree with the model" {
  set_time_limit(120s)
  var rng = random.new(each(1..=3)), user = User {}, seen = Map<Text, Int>()
  _ = user.press("z3")
  for _ in 0..600 {
    screen = match rng.below(10) {
      0..=3 => {
        key = ["\r", "\t", "c", "u", "f", "s", "z", "n", ">", up][rng.below(10)]
        if not user.expect_right_entry(rng.between(-1, 20), key) { seen.increment("refused") }
        user.press("")
      }
      4 => {
        _ = user.press(if rng.chance(0.5) { "f" } else { "a" })
        _ = user.wait(1ms)
        user.wait(search.time_limit)
      }
      else => user.press(some_command(edit rng))
    }

    expect user.app.obstacle == obstacle.find(user.app.puzzle)
    if screen.contains("No square") {
      expect user.app.obstacle is not none or user.app.notice is some(:searched(:exhausted))
      seen.increment("ruled out")
    }

    if screen.contains("Moved ") { seen.increment("moved") }
    if user.app.found is not none { seen.increment("found") }
    if rng.chance(0.2) {
      seen.increment(if user.expect_right_flip() { "flipped" } else { "not flipped" })
    }

    numbers = user.expect_right_numbers()
    if rng.chance(0.3) and user.expect_right_card(numbers) { seen.increment("saved") }
  }

  for name in ["refused", "ruled out", "found", "saved", "flipped"] {
    expect (seen.get(name) else 0) >= 10
  }

  expect seen.has("moved") and seen.has("not flipped")
}
