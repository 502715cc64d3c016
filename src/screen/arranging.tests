// Moving the user's numbers with a.
import system { FakeDisk }
import extra/tui { Run, Style }
import /src/arranger { Arrangement }
import /src/placings { Move }
import /src/words
import /test/keyboard { escape, go_to, idle_key, toggle }
import ./user { User, only_yours, question }

with Fs, Disk, FileInfo, FileControl = FakeDisk.new()

test "a moves one number of a 3×3 birthday, the card has mine, and one u takes it back" {
  answers = [
    ("22 from A1 to A2", "B1=12 C1=87 A2=22"),
    ("22 from A1 to C2", "B1=12 C1=87 C2=22"),
    ("22 from A1 to C3", "B1=12 C1=87 C3=22"),
    ("12 from B1 to C2", "A1=22 C1=87 C2=12"),
    ("12 from B1 to B3", "A1=22 C1=87 B3=12"),
  ]
  var user = User {}, seen = Set<Text>()
  before = user.press("z3b22/12/1887\r")
  for _ in 0..80 {
    screen = user.search("a")
    expect answers.any(
      ((move, entries)) => screen.contains("Moved {move}.") and user.entries() == entries
    )
    _ = seen.add(user.cells())
    expect user.app.work.found is not none and user.expect_right_card(user.expect_right_numbers())
    expect user.press("u") == before
  }

  expect seen.has("57 12 87 82 52 22 17 92 47")
}

test "a moves two numbers if one isn't enough" {
  var user = User {}, seen = Set<Text>()
  _ = user.press("z3b5/12/1941\r")
  for _ in 0..80 {
    screen = user.search("a")
    expect screen.contains("Moved 5 from A1 to ") and screen.contains(" and 12 from B1 to ")
    expect user.app.work.puzzle.typed(2) == 41 and not user.expect_right_numbers().has(none)
    _ = seen.add(user.cells())
    _ = user.press("u")
  }

  expect seen.size == 4 and seen.has("56 5 41 19 34 49 27 63 12")
}

test "a moves a number for Broken diagonals, and none without them" {
  var user = User {}
  _ = user.press("b22/12/1887\r")
  expect user.search("a").contains("Nothing had to move. Every number is whole and distinct.")
  expect user.entries() == "A1=22 B1=12 C1=18 D1=87" and user.app.work.found is not none
  _ = user.press("u{toggle(["Broken diagonals"])}")
  expect user.search("a").count(" from ") == 1 and not user.expect_right_numbers().has(none)
}

test "u after a keeps my date, even if its square was finished already" {
  var user = User {}
  before = user.press("z3b2/7/1906\r")
  expect user.search("a").contains("Nothing had to move.") and user.press("u") == before
}

test "a keeps both of a repeated number" {
  var user = User {}
  _ = user.press("b1/1/2000\r")
  expect user.search("a").contains(only_yours)
  expect user.expect_right_numbers()[..16].count(number => number == "1") == 2
  expect user.app.work.puzzle.entries.map(entry => entry.value).sorted() == [0, 1, 1, 20]
}

test "a keeps a total that I typed" {
  var user = User {}
  _ = user.press("z35{go_to("Total")}15\r")
  expect user.search("a").contains("Moved 5 from A1 to B2.") and user.entries() == "B2=5 Total=15"
  _ = user.press("z35{go_to("Total")}16\r")
  expect user.search("a").contains("No arrangement fits") and user.entries() == "A1=5 Total=16"
}

test "a square of numbers beyond 64 bits can be arranged, and searched again" {
  var user = User {}
  _ = user.press("z3{[22, 12, 87][..].map(number => "{number}{"0".repeat(17)} ").join("")}")
  expect user.search("a").contains("Moved ")
  expect user.search(each("a", "f")).contains("Every number is whole and distinct")
}

// Returns the words for an arrangement that makes these moves.
fn words_for(moves: [Move]) -> Text {
  var user = User {}
  _ = user.search()
  square = user.app.work.found else panic("a blank square has a completion")
  arrangement = Arrangement { moves: copy moves, puzzle: user.app.work.puzzle, square }
  words.notice(user.app, :arranging_ended(:found(arrangement)))
}

test "four moves are named, however long their numbers, and more are counted" {
  moves = List.filled_by(5, at => Move { value: Int.max_value(), from: at, to: at + 8 })
  notice = words_for(moves[..4])
  rows = tui.wrap([Run { text: notice, style: Style {} }], 78)
  expect rows.size <= 3 and notice.contains("from C1 to C3 and {Int.max_value()} from D1 to D3.")
  expect words_for(moves).starts_with("Moved 5 numbers.")
}

test "with no number in a cell, or with a found square, a is just f" {
  var user = User {}
  _ = user.press(each("", "{go_to("Total")}34\r", "b22/12/1887\r"))
  if user.entries().contains("A1=") { _ = user.search("a") }
  (entries, first) = (user.entries(), user.app.work.found)
  expect user.search("a").contains("or f to search again")
  expect user.entries() == entries and user.app.work.found != first
}

test "a says so if no arrangement fits, and changes nothing" {
  var user = User {}
  blank = user.press("z3")
  _ = user.press("b3/3/1949\r")
  expect user.search("a").contains("No arrangement fits") and user.entries() == "A1=3 B1=3 C1=49"
  expect user.press("u") == blank
}

test "arranging that times out or is stopped changes nothing, and rules nothing out" {
  set_time_limit(120s)
  var user = User {}
  blank = user.press("z{each(6, 8)}{toggle(["Corner blocks"])}")
  before = user.press("b22/12/1887\r")
  expect user.press("a").contains("Looking for an arrangement")
  for _ in 0..3 { _ = user.wait(600ms) }
  expect user.wait(1200ms).contains("Time ran out. An arrangement may or may not exist.")
  expect user.press(idle_key) == before
  expect user.press("a{escape}").contains("Stopped. An arrangement may or may not exist.")
  expect user.press("aq").contains(question) and user.press("n") == before
  expect user.press("u") == blank
}
