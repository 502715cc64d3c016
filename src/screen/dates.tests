// Entering a date with b, and replacing it with another.
import random
import /src/model { Model, transposed }
import /src/puzzle { Entry }
import /test/keyboard { backspace, down, escape, go_to, paste, select_at, toggle, up }
import ./user { User, entries_after, was_flipped }

test "a date fills the top row as one change" {
  var user = User {}
  blank = user.press("")
  screen = user.press("b22/12/1887\r")
  expect screen.contains("1 22↑ 12 18 87") and screen.contains("Total 139")
  expect user.entries() == "A1=22 B1=12 C1=18 D1=87" and user.press("u") == blank
  expect entries_after("b2005-03-09\r") == "A1=20 B1=5 C1=3 D1=9"
  expect entries_after("b09.03.05\r") == "A1=9 B1=3 C1=5"
  expect entries_after("z3b{paste(each("22 12 1887", " 22 12 1887\n"))}\r") == "A1=22 B1=12 C1=87"
  expect entries_after("z5b22/12/1887\r") == "A1=22 B1=12 C1=18 D1=87"
}

test "a date replaces the entries in its cells, and leaves the others" {
  expect entries_after("1 2 3 4 5b09.03.05\r") == "A1=9 B1=3 C1=5 D1=4 A2=5"
}

test "what isn't a date enters nothing, and stays to be corrected" {
  var user = User {}
  typed = each("22/12", "22/12/887", "22/1887/12", "1887/12/1887", "-22/12/1887", "22 Dec 1887")
  screen = user.press("b{typed}\r")
  expect screen.contains("Date: {typed} Nothing was entered.")
    and screen.contains("as in 22/12/1887")
  expect user.entries() == ""
  _ = user.press("{backspace.repeat(typed.size - 1)}/2/3\r")
  expect user.entries() == if typed[0] == '-' { "" } else { "A1={typed[..1]} B1=2 C1=3" }
}

test "letters aren't commands in a date, Esc cancels it, and it starts empty" {
  var user = User {}
  before = user.press("7{up}")
  expect user.press("bqyucfab\t{down}\r").contains("Date: qyucfab ") and not user.session.has_quit()
  expect user.press(escape) == before
  expect user.press("b").contains("Date: Type a birthday")
  expect user.press("1/2/3\rb").contains("Date: Type a birthday")
}

test "a date is refused whole, and only for entries that it wouldn't replace" {
  var user = User {}
  _ = user.press("1 2 3 4{go_to("Total")}10\rb4/3/0201\r")
  expect user.entries() == "A1=4 B1=3 C1=2 D1=1 Total=10"
  screen = user.press("b22/12/1887\r")
  expect screen.contains("Refused: the date conflicts with Total=10.")
  expect screen.contains("Total 10 conflict") and user.app.blamed().size == 1
  expect user.entries() == "A1=4 B1=3 C1=2 D1=1 Total=10"
  _ = user.press("u")
  expect user.entries() == "A1=1 B1=2 C1=3 D1=4 Total=10"
}

test "no entry is blamed for a date that the patterns alone rule out" {
  var user = User {}
  _ = user.press("z3{toggle(["Broken diagonals"])}{each("", "{down}5{up}")}")
  entries = user.entries()
  expect user.press("b22/12/1887\r").contains("the date conflicts with the chosen patterns alone.")
  expect user.entries() == entries
}

test "a new date takes away the last one, and after u that's the last one again" {
  var user = User {}
  _ = user.press("b22/12/1887\rb9.3.05\r")
  expect user.entries() == "A1=9 B1=3 C1=5"
  expect user.numbers()[3] is none and user.numbers()[16] is none
  _ = user.press("u")
  expect user.entries() == "A1=22 B1=12 C1=18 D1=87"
  _ = user.press("b1.2.03\r")
  expect user.entries() == "A1=1 B1=2 C1=3" and user.numbers()[3] is none
}

test "a new date takes away the last one wherever t or a has moved it" {
  var user = User {}
  expect user.press("b22/12/1887\rtb9/3/2005\r").contains("Total 37")
  expect user.cells() == "9 3 20 5 . . . . . . . . . . . ."
  _ = user.press("z3b22/12/1887\r")
  expect user.search("a").contains("Moved ")
  _ = user.press("b2/7/6\r")
  expect user.cells() == "2 7 6 9 5 1 4 3 8" and user.entries() == "A1=2 B1=7 C1=6"
}

test "a number that I typed or nudged isn't the date's" {
  changes = "{go_to("B3")}50{go_to("D1")}>"
  expect entries_after("b22/12/1887\r{changes}b9.3.05\r") == "A1=9 B1=3 C1=5 D1=88 B3=50"
  expect entries_after("{go_to("D1")}7b9.3.05\rb1.2.03\r") == "A1=1 B1=2 C1=3 D1=7"

  // Nor is it if it has the date's value again.
  same = each("87\r", "><", "{backspace}87\r")
  expect entries_after("b22/12/1887\r{go_to("D1")}{same}b9.3.05\r") == "A1=9 B1=3 C1=5 D1=87"
}

test "a refused date leaves the last one, and doesn't blame it" {
  var user = User {}
  _ = user.press("{go_to("Total")}139\rb22/12/1887\r")
  expect user.press("b9/3/2005\r").contains("Refused: the date conflicts with Total=139.")
  expect user.entries() == "A1=22 B1=12 C1=18 D1=87 Total=139"
  _ = user.press("b9.3.05\r")
  expect user.entries() == "A1=9 B1=3 C1=5 Total=139" and user.numbers()[3] == "122"
}

// A plain account of which entries are the last date's, and which are the user's others.
data Owners { dated: List<Entry> = [], others: List<Entry> = [] }

fn Owners.all(self) -> List<Entry> { (@dated + @others).sorted_by(entry => entry.spot) }

// Follows a key that typed, nudged or erased the number in a spot.
fn Owners.retyped(self, spot: Size, number: Int?) -> Owners {
  var others = @others.filter(entry => entry.spot != spot)
  if number is some(value) { others.push(Entry { spot, value }) }
  Owners { dated: @dated.filter(entry => entry.spot != spot), others }
}

// Returns none if equal numbers moved, of which either may be the date's.
fn Owners.arranged(self, placed: [Entry]) -> Owners? {
  left_behind = Owners {
    dated: @dated.filter(entry => not placed.has(entry)),
    others: @others.filter(entry => not placed.has(entry)),
  }

  var next = Owners {}
  for entry in placed {
    is_dated = if @all().has(entry) {
      @dated.has(entry)
    } else {
      could_be = left_behind.dated.any(each => each.value == entry.value)
      if could_be and left_behind.others.any(each => each.value == entry.value) { return none }
      could_be
    }

    if is_dated { next.dated.push(entry) } else { next.others.push(entry) }
  }

  next
}

// Enters a date of small numbers. Returns none if the model says that it's refused.
fn User.expect_right_date(edit self, edit rng: random.Rng, owners: Owners) -> Owners? {
  puzzle = copy @app.work.puzzle
  var numbers = List.filled_by(3, _ => rng.between(1, 12))
  var text = "{numbers[0]}/{numbers[1]}/{numbers[2]}"
  if rng.chance(0.5) {
    text = "{numbers[0]}/{numbers[1]}/{1900 + numbers[2]}"
    if puzzle.board.side > 3 { numbers.insert(2, 19) }
  }

  dated = List.filled_by(numbers.size, spot => Entry { spot, value: numbers[spot] })
  others = owners.others.filter(entry => entry.spot >= dated.size)
  is_possible = Model(puzzle.board, puzzle.groups, others + dated).is_possible()
  expect @press("b{text}\r").contains("Refused") == not is_possible
  if is_possible { return Owners { dated, others } }

  blamed = @app.blamed()
  expect blamed.all(entry => others.has(entry))
  expect not Model(puzzle.board, puzzle.groups, blamed + dated).is_possible()
  none
}

// Makes some change other than a date, and returns none if there's nothing more to undo after it.
fn User.change_something(edit self, edit rng: random.Rng, owners: Owners) -> Owners? {
  board = @app.work.puzzle.board
  spot = Size(rng.below(if rng.chance(0.5) { board.side } else { board.spot_count() }))
  @move_to(spot)
  typed = @app.work.puzzle.typed(spot)
  match rng.below(14) {
    0..=2 => {
      value = if rng.chance(0.5) { typed else 7 } else { rng.between(1, 30) }
      if @press("{value}\r").contains("Refused") { none } else { owners.retyped(spot, value) }
    }
    3 => if @press(">").contains("Refused") { none } else { owners.retyped(spot, (try typed) + 1) }
    4 => {
      _ = @press(backspace)
      if typed is none { none } else { owners.retyped(spot, none) }
    }
    5..=7 => {
      if not @press("t").contains(was_flipped) { return none }
      Owners { dated: transposed(board, owners.dated), others: transposed(board, owners.others) }
    }
    8..=11 => {
      found = copy @app.work.found
      _ = @press(if rng.chance(0.8) { "a" } else { "f" })
      for _ in 0..3 { _ = @wait(1s) }
      if @app.work.found == found { return none }
      next = owners.arranged(@app.work.puzzle.entries)
      if next is none { _ = @press("u") }
      next
    }
    12 => {
      is_refused = @press("{select_at(rng.below(3))} ").contains("Not chosen")
      _ = @press("\t")
      if is_refused { none } else { owners }
    }
    else => {
      _ = @press(["c", "z3", "z3", "z3", "z4", "z5"][rng.below(6)])
      Owners {}
    }
  }
}

test "whatever came between, a date leaves just its numbers and my others outside its cells" {
  set_time_limit(120s)
  var rng = random.new(each(1..=3)), user = User {}, seen = Map<Text, Int>()
  var owners = Owners {}, past = List<Owners>()
  for _ in 0..1000 {
    var next: Owners? = none
    match rng.below(10) {
      0..=2 => {
        next = user.expect_right_date(edit rng, owners)
        if next is none { seen.increment("refused") }
        if next is some(after) and owners.dated.any(entry => entry.spot >= after.dated.size) {
          seen.increment("taken away")
        }
      }
      3 => {
        _ = user.press("u")
        owners = past.pop() else owners
      }
      else => {
        next = user.change_something(edit rng, owners)
        if user.app.notice is some(:arranging_ended(:found(found))) and not found.moves.is_empty() {
          seen.increment("moved")
        }
      }
    }

    if next is some(after) { past.push(replace(edit owners, after)) }
    expect user.app.work.puzzle.entries.sorted_by(entry => entry.spot) == owners.all()
  }

  for name in ["refused", "taken away", "moved"] { expect (seen.get(name) else 0) >= 5 }
}
