// Searching for the rest of the square with f.
import system { FakeDisk }
import /src/plain_squares { small_squares }
import /src/search
import /test/keyboard { backspace, escape, go_to, right, toggle }
import ./user {
  User, no_patterns, only_yours, ramanujan_patterns, rows_alone, saved_card, suggestion,
}

with Fs, Disk, FileInfo, FileControl = FakeDisk.new()

test "a search completes the birthday square, and that's what the card shows" {
  var user = User {}
  expect user.press("22 12 18 87f").contains("Looking for")
  screen = user.wait(1ms)
  square = user.app.work.found else panic("nothing was found")
  expect screen.contains("Every number is whole and distinct")
  expect screen.contains("4 {square.values[12..16].map(value => "{value}").join(" ")}")
  expect user.press("s\r").contains("Saved as")
  expect square.values[..16].all(value => saved_card(1).contains(">{value}<"))
}

test "a birthday that repeats a number is completed and saved" {
  var user = User {}
  typed = user.press("11 11 19 90 {each("", ramanujan_patterns)}")
  expect typed.contains("Total 131") and not typed.contains("No square")
  screen = user.search()
  expect screen.contains(only_yours) and not screen.contains("distinct")
  numbers = user.expect_right_numbers()
  expect numbers[..4] == ["11", "11", "19", "90"] and user.expect_right_card(numbers)
}

test "forced cells may be equal once both are typed" {
  var user = User {}
  warning = "No square fits: B3 and C3 have to be equal."
  expect user.press("z35 5 8 ").contains(warning)
  expect user.numbers()[3..9] == ["9", "6", "3", "4", "7", "7"]
  expect user.press("{go_to("B3")}7 ").contains(warning) and user.search().contains(warning)
  expect not user.press("{right}7 ").contains("No square") and user.search().contains(only_yours)
  expect user.press(backspace).contains(warning)
}

test "a typed repeat is never the reason that no square fits" {
  var user = User {}
  expect not user.press("z3{rows_alone}3 3 3 ").contains("No square")
  expect user.search().contains(only_yours)
  _ = user.press("z41 1 20 0 ")
  expect user.search().contains("No square fits: the total is too small.")
  _ = user.press("c90 1 1 2 ")
  expect user.search().contains("No square fits: every possibility was tried.")
}

test "a total that equals a cell isn't a repeat" {
  var user = User {}
  _ = user.press("{no_patterns}7{go_to("Total")}7 ")
  expect user.search().contains("Every number is whole and distinct")
}

test "a search says why there's no square" {
  var user = User {}
  _ = user.press("z34 5 6f")
  expect user.wait(1ms).contains("B1 and B2 have to be equal") and user.app.mode is :numbers
}

test "a search that times out or is stopped doesn't say that there's no square" {
  var user = User {}
  _ = user.press("22 12 18 87f")
  late = user.wait(search.time_limit + each(0s, 1s))
  expect late.contains("Time ran out. A square may or may not exist")
    and not late.contains("No square")
  stopped = user.press("f{escape}")
  expect stopped.contains("Stopped. A square may still exist") and not stopped.contains("No square")
}

test "a time-out on a puzzle that has no square suggests fewer patterns" {
  var user = User {}
  _ = user.press("z6{toggle(["Corner blocks"])}")
  expect user.search().contains(
    "Time ran out. A square may or may not exist. Press f to try again, or choose fewer patterns."
  )
}

test "numbers that are too large to search with rule nothing out, and don't suggest a" {
  var user = User {}
  _ = user.press("281474976710657")
  screen = user.search()
  expect screen.contains("These numbers are too large to search with. A square may still exist.")
  expect not screen.contains(suggestion)
}

test "stopping the search for another square leaves the one that was found" {
  var user = User {}
  expect user.press("z33 4 ").contains("1 free choice left")
  _ = user.search()
  expect user.cells() == "3 4 8 10 5 0 2 6 7"
  expect user.press("f{escape}").contains("Stopped. Another square may still exist.")
  expect user.cells() == "3 4 8 10 5 0 2 6 7"
}

test "searching again finds another square, though the smallest numbers make only one" {
  var user = User {}
  _ = user.press("z34 9 ")
  _ = user.search()
  first = user.app.work.found
  expect first is not none and user.search().contains("Every number is whole and distinct")
  expect user.app.work.found != first
}

test "searching again finds another square just when there's one" {
  set_time_limit(120s)

  // These are all of the squares that have single digits in the first cell, and in the second or
  // the middle one.
  squares = small_squares(max_middle: 18, min_distinct: 9)

  // The second cell leaves the total open, and the middle one decides it.
  cell = each(1, 4)
  var user = User {}, seen = Set<Size>()
  for a in 0..10 {
    for b in 0..10 {
      count = squares.count(cells => cells[0] == a and cells[cell] == b)
      if count == 0 { continue }
      _ = user.press("z3{a} ")
      user.move_to(cell)
      _ = user.press("{b} ")
      _ = user.search()
      for _ in 0..2 {
        before = user.app.work.found
        screen = user.search()
        expect before is not none and user.app.work.found is not none
        expect (user.app.work.found != before) == (count > 1)
        expect screen.contains("Time ran out. Another square may still exist") == (count == 1)
      }

      _ = seen.add(count)
    }
  }

  expect seen.has(2) and seen.has(4) and (seen.has(1) or cell == 4)
}
