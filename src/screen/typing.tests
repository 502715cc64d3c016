// Typing, correcting and nudging numbers, and the preview of what moves with them.
import random
import /src/puzzle { Entry }
import /test/keyboard { backspace, ctrl_h, escape, go_to, idle_keys, left, right, up }
import ./user { User, lo_shu, no_patterns, screen_after }

test "a birthday in the top row forces the total" {
  expect screen_after("").contains("8 free choices left")
  screen = screen_after("22 12 18 87\r")
  expect screen.contains("1 22 12 18 87") and screen.contains("Total 139")
  expect screen.contains("4 free choices left")
}

test "a birthday can have commas or periods between its numbers" {
  expect screen_after(each("22, 12, 18, 87\r", "22. 12. 18 87\r")).contains("1 22 12 18 87")
}

test "a contradictory entry is refused, and the entries in its way are named and marked" {
  var user = User {}
  _ = user.press("22 12 18 87 5 ")
  before = user.app.work.puzzle.entries
  screen = user.press("{go_to("Total")}100\r")
  expect screen.contains("Refused: Total=100 conflicts with A1=22, B1=12, C1=18 and D1=87.")
  expect screen.contains("conflict conflict conflict conflict")
  expect user.app.work.puzzle.entries == before and not user.press(up).contains("conflict")
}

test "a number can be corrected, dropped, negated and erased" {
  expect screen_after("123{backspace}{right}{left}").contains("A1 is your 12.")
  expect screen_after("123{escape}{right}{left}").contains("A1 is open.")
  expect screen_after("-7{right}{left}").contains("A1 is your -7.")
  expect screen_after("-{right}{left}").contains("A1 is open.")
  expect screen_after("7{right}{left}{backspace}").contains("A1 is open.")
}

test "a number that's too long for an entry isn't cut short silently" {
  expect screen_after("9".repeat(19)).contains("more digits")
  expect screen_after("-9223372036854775809").contains("more digits")
  screen = screen_after("{"9".repeat(18)}{right}{left}")
  expect screen.contains("9…") and screen.contains("A1 is your {"9".repeat(18)}.")
}

test "what isn't a number doesn't replace an entry with a piece of itself" {
  var user = User {}
  typed = each("16/3", "1.5", ".5", "1,000", "22/12/1887", "12345678901234567890")
  _ = user.press("7{right}{left}{typed}\r")
  expect user.app.work.puzzle.entries == [Entry { spot: 0, value: 7 }]
}

test "a mistake shows as it's typed, and can be corrected" {
  var user = User {}
  screen = user.press("16/")
  expect screen.contains("16/_")
    and screen.contains("An entry can only have digits and a sign in front.")
  expect user.press("{backspace}3{up}").contains("A1 is your 163.")
}

test "a minus is a sign only in front of a number" {
  var user = User {}
  typed = each("22-12-1887", "5-3", "5-", "--5")
  expect user.press(typed).contains("{typed}_")
  screen = user.press(each(" ", "\r"))
  expect user.app.work.puzzle.entries.is_empty()
  expect screen.contains("Nothing was entered. An entry can only have digits and a sign in front.")
}

test "Backspace erases a minus, wherever it is" {
  expect screen_after("22-{backspace}\r{left}").contains("A1 is your 22.")
  expect screen_after("--{backspace}5 {left}").contains("A1 is your -5.")
}

test "either kind of Backspace erases in the square" {
  var user = User {}
  key = each(backspace, ctrl_h)
  expect user.press("23{key}2\r{left}").contains("A1 is your 22.")
  expect user.press(key).contains("A1 is open.")
  expect user.press("22-{key}\r{left}").contains("A1 is your 22.")
}

test "the screen previews what moves with the cursor, and a nudge does just that" {
  var user = User {}
  open = user.press("z3{go_to("B2")}5{go_to("A1")}")
  expect open.contains("1 ↑1 · (↓1)") and open.contains("C3 must move with it.")
  typed = user.press("2{right}7{right}{left}")
  expect typed.contains("1 2 7↑ 6↓") and typed.contains("2 9↓ 5 1↑")
  nudged = user.press(">><")
  expect nudged.contains("1 2 8↑ 5↓") and nudged.contains("2 8↓ 5 2↑")
  expect user.press("{right}>").contains("Only a number that you typed")
}

test "with no pattern chosen, every spot is a free choice, and a number moves alone" {
  var user = User {}
  expect user.press(no_patterns).contains("17 free choices left")
  expect user.press("7\r").contains("16 free choices left")
  expect user.press(go_to("A1")).contains("A1 is your 7. It can move alone.")
}

test "a forced number can be typed too, and then a nudge of it is refused" {
  var user = User {}
  expect user.press("{lo_shu}{go_to("B2")}").contains("B2 is forced to be 5.")
  expect user.press("5\r").contains("B2 is your 5. Your other choices force it too.")
  expect user.press(">").contains("Refused: B2=6 conflicts with A1=2, B1=7 and C1=6.")
  expect user.entries() == "A1=2 B1=7 C1=6 B2=5" and user.cells() == "2 7 6 9 5 1 4 3 8"
}

test "a nudge can't overflow" {
  expect screen_after("{Int.max_value()}>").contains("more digits")
}

// Returns each character that's neither a digit nor a key of the help, and a few that aren't ASCII.
fn stray_marks() -> List<Text> {
  ascii = List.filled_by(95, i => "{Char(u8(' ' + i))}")
  ascii.filter(mark => not "0123456789 <>abnftszcuq".contains(mark))
    + ["−", "½", "٣", "年", "\u{301}"]
}

test "an entry is the whole of what was typed, or else nothing changes and the screen says so" {
  var rng = random.new(163), user = User {}, seen = Map<Text, Int>()
  marks = stray_marks()
  _ = user.press("z3")
  for _ in 0..400 {
    before = user.app.work.puzzle.entries
    var typed = if rng.chance(0.2) { "-" } else { "" }
    _ = user.press(typed)
    for _ in 0..[1, 2, 3, 18, 19, 20][rng.below(6)] {
      if rng.chance(0.05) { _ = user.press(idle_keys[rng.below(idle_keys.size)]) }
      mark: Text = if rng.chance(0.06) { marks[rng.below(marks.size)] } else { "" }
      keys = "{mark}{rng.below(10)}"
      _ = user.press(keys)
      typed.add(keys)
      expect user.app.work.puzzle.entries == before
    }

    screen = user.press(up)  // This accepts it, and stays in A1.
    match typed.to_int() {
      some(value) => {
        expect user.app.work.puzzle.entries == [Entry { spot: 0, value }]
        seen.increment("entered")
      }
      none => {
        expect user.app.work.puzzle.entries == before and screen.contains("Nothing was entered.")
        seen.increment("declined")
      }
    }
  }

  for name in ["entered", "declined"] { expect (seen.get(name) else 0) >= 100 }
}

test "any five keys show as they were typed, and enter that number or nothing" {
  set_time_limit(120s)
  keys = ["-", "0", "5", "/", backspace]
  for choices in 0..keys.size.pow(5) {
    var user = User {}, typed = ""
    for place in 0..5 {
      key = keys[choices / keys.size.pow(place) % keys.size]
      if key == backspace { _ = typed.pop() } else { typed.add(key) }
      screen = user.press(key)
      expect typed == "" or screen.contains(" 1 {typed}_ ")
    }

    is_declined = user.press("\r").contains("Nothing was entered.")
    number = typed.to_int()
    expect user.app.work.puzzle.typed(0) == number and user.app.work.puzzle.entries.size <= 1
    expect is_declined == (number is none and typed != "" and typed != "-")
  }
}
