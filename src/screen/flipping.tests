// Flipping the square with t.
import system { FakeDisk }
import /test/keyboard { down, draw_shape, escape, go_to, idle_key, left, right }
import ./user {
  User, cells_on, entries_after, lo_shu, no_patterns, ramanujan_patterns, rows_alone, saved_card,
  screen_after, suggestion, was_flipped,
}

with Fs, Disk, FileInfo, FileControl = FakeDisk.new()

test "t puts a date down the side, and one u puts it back" {
  var user = User {}
  blank = user.press("")
  before = user.press("b22/12/1887\r")
  screen = user.press("t")
  expect screen.contains(was_flipped) and screen.contains("4 free choices left")
  expect user.cells() == "22 . . . 12 . . . 18 . . . 87 . . ." and screen.contains("Total 139")
  expect user.press("u") == before and user.press("u") == blank
}

test "forced cells flip with my entries, and a second t flips them back" {
  var user = User {}
  before = user.press("z3b2/7/6\r")
  expect user.cells() == "2 7 6 9 5 1 4 3 8"
  _ = user.press("t")
  expect user.cells() == "2 9 4 7 5 3 6 1 8" and user.entries() == "A1=2 A2=7 A3=6"
  _ = user.press("t")
  expect user.cells() == "2 7 6 9 5 1 4 3 8" and user.entries() == "A1=2 B1=7 C1=6"
  expect user.press(idle_key) == before
}

test "a found square flips with no new search, and that's what the card shows" {
  var user = User {}
  _ = user.press("b22/12/1887\r")
  _ = user.search()
  before = user.numbers()
  expect user.press("t").contains(was_flipped) and user.app.mode is :numbers
  after = user.expect_right_numbers()
  for row in 0..4 {
    for column in 0..4 { expect after[4 * column + row] == before[4 * row + column] }
  }

  expect user.entries() == "A1=22 A2=12 A3=18 A4=87" and user.expect_right_card(after)
  expect cells_on(saved_card(1)).filter(cell => cell.ends_with("*")) == ["22*", "12*", "18*", "87*"]
  _ = user.press("u")
  expect user.numbers() == before and user.entries() == "A1=22 B1=12 C1=18 D1=87"
  _ = user.press("t>")
  expect user.app.work.found is none
}

test "Ramanujan's square flips, and keeps its six patterns" {
  var user = User {}
  _ = user.press("{ramanujan_patterns}b22/12/1887\r")
  _ = user.press("{go_to("A2")}88{right}17{right}9{go_to("A3")}10\r")
  patterns = user.app.work.puzzle.patterns
  expect user.cells() == "22 12 18 87 88 17 9 25 10 24 89 16 19 86 23 11"
  expect user.press("t").count("[x]") == 6 and user.app.work.puzzle.patterns == patterns
  expect user.cells() == "22 88 10 19 12 17 24 86 18 9 89 23 87 25 16 11"
  expect user.entries() == "A1=22 B1=88 C1=10 A2=12 B2=17 A3=18 B3=9 A4=87"
}

test "after a flip, the reason that no square fits is that of the flipped numbers" {
  var user = User {}
  _ = user.press("z3b22/12/1887\rt")
  expect user.entries() == "A1=22 A2=12 A3=87"
  screen = user.press(right)
  expect screen.contains("B1 is forced to be 316/3.")
  expect screen.contains("fits: B1 is a fraction. Press {suggestion}")
}

test "after a flip, the preview is that of the flipped numbers" {
  expect screen_after("z3{right}7{down}5t{left}").contains("C2 must move with it.")
}

test "t first accepts the number that's being typed, and leaves the cursor and my total" {
  var user = User {}
  _ = user.press("z5{go_to("Total")}65{go_to("E2")}7t")
  expect user.entries() == "B5=7 Total=65" and user.press(idle_key).contains("E2 is open.")
  expect user.press("1.5t").contains("Nothing was entered.") and user.entries() == "B5=7 Total=65"
}

test "a flip is one change, even if no number moves" {
  nine = "{go_to("C3")}9"
  expect entries_after("z8{nine}{go_to("H1")}5t") == "C3=9 A8=5"
  var user = User {}
  expect user.press("z8{nine}t").contains(was_flipped) and user.entries() == "C3=9"
  expect user.press("u").contains("C3 is your 9.") and user.press("u").contains("C3 is open.")
}

test "t is only a letter in a date or a title" {
  var user = User {}
  expect user.press("{lo_shu}btt").contains("Date: tt ")
  _ = user.press(escape)
  expect user.press("stt\r").contains("Saved as") and saved_card(1).contains(">tt<")
  expect user.entries() == "A1=2 B1=7 C1=6"
}

test "t does nothing in the list of patterns, a shape, the choice of size or a search" {
  var user = User {}
  before = user.press("22 12 {each("\t", "n ", "z", "f", "a")}")
  expect user.press("t") == before and user.entries() == "A1=22 B1=12"
}

test "lopsided patterns stay as they are, and force what the flipped numbers give" {
  var user = User {}
  before = user.press("{rows_alone}{draw_shape("A1 B1 C1 D1")}b22/12/1887\r")
  patterns = user.app.work.puzzle.patterns
  expect user.press("t").contains(was_flipped) and user.app.work.puzzle.patterns == patterns
  expect user.entries() == "A1=22 A2=12 A3=18 A4=87" and user.expect_right_numbers()[16] is none
  expect user.press("t{idle_key}") == before
}

test "a flip that contradicts the patterns is refused, with the entries marked where they are" {
  var user = User {}
  _ = user.press("z3{each(rows_alone, "{no_patterns}{draw_shape("A1 B1 C1")}{go_to("A1")}")}")
  earlier = user.press("1{down}2{down}3{go_to("C3")}9{down}")
  before = user.press("15{down}")
  screen = user.press("t")
  expect screen.contains("Not flipped:") and screen.contains("A1=1, A2=2, A3=3 and Total=15.")
  expect screen.count("conflict") == 5 and not screen.contains(was_flipped)
  expect user.press(idle_key) == before and user.press("u") == earlier
}

test "a flip is refused if the found square would no longer add up, and that square stays" {
  var user = User {}

  // This would take the same number in B3 as in C2.
  shape = draw_shape("A1 B2 C2")
  unsearched = user.press("{each(rows_alone, shape)}b22/12/1887\r")
  expect user.search().contains("Every number is whole and distinct")
  before = user.press(idle_key)
  expect user.press("t").contains("Not flipped: the found square would no longer add up")
  expect user.press(idle_key) == before and user.expect_right_card(user.expect_right_numbers())
  expect user.press("u") == unsearched and user.press("t").contains(was_flipped)
}

test "a found square flips under lopsided patterns, if it still adds up" {
  var user = User {}
  _ = user.press("z34 9 ")
  _ = user.press(draw_shape("A1 B1 C1"))
  _ = user.search()
  expect user.press("t").contains(was_flipped) and not user.expect_right_numbers().has(none)
}
