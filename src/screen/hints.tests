// When the screen suggests b or a.
import random
import /src/search
import /src/words
import /test/keyboard { escape, go_to, idle_key, select, select_at, select_last, toggle }
import ./user { User, screen_after, suggestion, user_with_halves }

test "a blank square suggests b" {
  expect screen_after(each("", "z8", "22 c", "z3{toggle(["Broken diagonals"])}"))
    .contains("Press b to type")
  expect not screen_after(each("2", "22 ")).contains("Press b")
}

test "a date that's typed into a cell enters nothing, and suggests b" {
  var user = User {}
  expect user.press(each("22/12/1887", "2005-03-09", "9.3.05"))
    .contains("Esc and then b to type a date.")
  screen = user.press(each("\r", "b"))
  expect screen.contains("Nothing was entered.") and screen.contains("Press b to type a date.")
  expect user.entries() == "" and user.press("b").contains("Date:")
}

test "a dead end suggests a, if there's a number to move" {
  var user = User {}
  warned = user.press("z3b22/12/1887\r")
  expect warned.contains(
    "No square of distinct whole numbers fits: A2 is a fraction. Press {suggestion}"
  )
  expect user.search().contains("A2 is a fraction. Press {suggestion}")
  _ = user.press("z490 1 2 3 ")
  expect user.search().contains("every possibility was tried. Press {suggestion}")
  _ = user.press("c22 12 18 87f")
  expect user.wait(search.time_limit).contains("fewer patterns. Press {suggestion}")
}

test "in the list of patterns, the hint says to go back to the square, since a does nothing" {
  var user = User {}
  listing = user.press("z3b22/12/1887\r\t")
  expect listing.contains("A2 is a fraction. Back in the square, press {suggestion}")
  expect user.press("a") == listing
  expect user.press("\t").contains("A2 is a fraction. Press {suggestion}")
}

test "a isn't suggested with only a total typed, or beside a found square" {
  var user = User {}
  screens = [
    user.press("z3{go_to("Total")}16\r"),
    user.search(),
    user.press("z422 "),
    user.search(),
  ]
  expect screens[0].contains("No square") and not screens.any(screen => screen.contains(suggestion))
  _ = user.press("f")
  late = user.wait(search.time_limit)
  expect late.contains("Time ran out.") and not late.contains(suggestion)
}

test "with a negative number of mine, a isn't suggested, and says at once why it can't help" {
  var user = User {}
  _ = user.press(each("-5 1 2 ", "z8-5 1 2 3 4 5 6 "))
  earlier = user.entries()
  before = user.press(if user.app.work.puzzle.board.side == 4 { "3 " } else { "7 " })
  expect before.contains("A1 is negative.") and not before.contains(suggestion)
  expect user.press("a").contains("No arrangement fits because -5 is negative.")
  expect user.press(idle_key) == before
  _ = user.press("u")
  expect user.entries() == earlier
}

test "a negative number that's only forced still suggests a" {
  var user = User {}
  expect user.press("z31 2 30 ").contains("is negative. Press {suggestion}")
  expect user.press("a").contains("Looking for an arrangement")
}

test "a negative total doesn't keep a from being suggested" {
  screen = screen_after("7{go_to("Total")}-34\r")
  expect screen.contains("the total is too small. Press {suggestion}")
}

test "a is suggested, and searches, just when none of my cells is negative" {
  set_time_limit(120s)
  side = each(3..=8)
  var rng = random.new(u64(side)), seen = Map<Text, Int>()
  for _ in 0..40 {
    var user = User {}
    _ = user.press("z{side}{select_at(rng.below(8))} \t")
    for _ in 0..rng.between(1, 5) {
      // This may be the total, which isn't a cell, or be typed over a negative number.
      row = if rng.chance(0.3) { side } else { rng.below(side) }
      column = rng.below(side)
      user.move_to(if row == side { side * side } else { row * side + column })
      _ = user.press("{rng.between(-3, 9)}{if rng.chance(0.2) { "<" } else { "\r" }}")
    }

    puzzle = copy user.app.work.puzzle
    numbers = puzzle.entries.filter(entry => entry.spot < side * side).map(entry => entry.value)
    negatives = numbers.filter(number => number < 0)
    can_help = not numbers.is_empty() and negatives.is_empty()
    for keys in ["", "1/", select_last, "n ", "z", "f"] {
      _ = user.press(keys)
      screen = user.wait(1ms)
      is_dead_end = screen.contains("No square")
      expect screen.contains("a to arrange your") == (is_dead_end and can_help)
      if is_dead_end and can_help { seen.increment("suggested") }
      _ = user.press(escape)
    }

    screen = user.press("a")
    if negatives.is_empty() {
      expect user.app.mode is :searching(_, _)
    } else {
      expect negatives.any(
        number => screen.contains("No arrangement fits because {number} is negative.")
      )
      expect user.app.mode is :numbers and user.app.work.puzzle == puzzle
      seen.increment("negative")
    }
  }

  expect seen.has("suggested") and seen.has("negative")
}

test "a is suggested with the whole of a reason, at every size and whatever else is shown" {
  set_time_limit(120s)
  side = each(3..=8)
  var rng = random.new(u64(side))
  for count in 1..=min((side * side - 1) / 3, 9) {
    var user = user_with_halves(edit rng, side, count)
    spare = List
        .filled_by(side * side, cell => cell)
        .first_where(cell => not user.app.work.puzzle.groups.any(group => group.has(cell)))
      else panic("a cell is in no shape")
    user.move_to(spare)
    _ = user.press("7\r")
    for keys in [
      "",
      "123456789012",
      "1/",
      "1/2/3",
      select_last,
      select("Every 2×2 block"),
      "n ",
      "z",
    ] {
      screen = user.press(keys)
      obstacle = user.app.obstacle else panic("there's no warning")
      reason = words.obstacle(user.app.work.puzzle, obstacle)
      expect screen.contains(reason) and screen.contains("a to arrange your")
      _ = user.press(escape)
    }
  }
}

test "suggesting a doesn't cut off the words about a pattern" {
  screen = screen_after("z3b22/12/1887\r{select("Every 2×2 block")}")
  expect screen.contains("hard to have both.") and screen.contains("A2 is a fraction.")
  expect screen.contains(suggestion)
}
