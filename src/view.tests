// A Session runs the view with no terminal.
import system { FakeDisk }

with Fs, Disk, FileInfo, FileControl = FakeDisk.new()

const up = "\x1b[A"
const down = "\x1b[B"
const right = "\x1b[C"
const left = "\x1b[D"
const backspace = "\x7f"
const escape = "\x1b"

type User { app: App = App.new(), session: ui.Session = ui.Session.new((80, 24)) }

fn User.frame(edit self) -> Frame {
  @session.render((edit provider) => with ui.View = edit provider { show(edit @app) })
}

// Returns the words on the screen after these keys, without the lines and the spacing.
fn User.press(edit self, keys: Str) -> Text {
  @session.send_keys(keys, uses_alt: false)
  @frame().text().replace("│", " ").words().list().join(" ")
}

fn screen_after(keys: Str) -> Text {
  var user = User {}
  user.press(keys)
}

test "a birthday in the top row forces the total" {
  expect screen_after("").contains("8 free choices left")
  screen = screen_after("22 12 18 87\r")
  expect screen.contains("1 22 12 18 87") and screen.contains("Total 139")
  expect screen.contains("4 free choices left")
}

test "a contradictory entry is refused, and the entries in its way are named and marked" {
  var user = User {}
  _ = user.press("22 12 18 87 5 ")
  before = user.app.puzzle.entries
  screen = user.press("{down.repeat(4)}100\r")
  expect screen.contains("Refused: Total=100 conflicts with A1=22, B1=12, C1=18 and D1=87.")
  expect screen.contains("conflict conflict conflict conflict")
  expect user.app.puzzle.entries == before and not user.press(up).contains("conflict")
}

test "a number can be corrected, dropped, negated and erased" {
  expect screen_after("123{backspace}{right}{left}").contains("A1 is your 12.")
  expect screen_after("123{escape}{right}{left}").contains("A1 is open.")
  expect screen_after("-7{right}{left}").contains("A1 is your -7.")
  expect screen_after("-{right}{left}").contains("A1 is open.")
  expect screen_after("7{right}{left}{backspace}").contains("A1 is open.")
}

test "a number that's too long for an entry isn't cut short silently" {
  expect screen_after("9".repeat(19)).contains("more digits")
  expect screen_after("-9223372036854775808-").contains("more digits")
  screen = screen_after("{"9".repeat(18)}{right}{left}")
  expect screen.contains("9…") and screen.contains("A1 is your {"9".repeat(18)}.")
}

test "a small window says so" {
  var user = User { session: ui.Session.new((60, 10)) }
  expect user.press("").contains("Enlarge the window.")
}

test "a selected pattern is drawn on the square, and choosing it uses up freedom" {
  var user = User {}
  expect user.press("\t{up}{up}").contains("1 ▐a▌ ▐a▌ ▐b▌ ▐b▌")
  screen = user.press(" ")
  expect screen.contains("[x] Corner blocks") and screen.contains("7 free choices left")
  expect user.press(" ").contains("8 free choices left")
}

test "a pattern that contradicts the entries isn't chosen" {
  screen = screen_after("1 2{down}{left}3 4{down.repeat(4)}11 \t{up}{up} ")
  expect screen.contains(
    "Not chosen: Corner blocks conflicts with A1=1, B1=2, A2=3, B2=4 and Total=11."
  )
  expect screen.contains("[ ] Corner blocks")
}

test "a shape of one's own shares the total until it's removed" {
  var user = User {}
  expect user.press("n\r").contains("at least one cell")
  expect user.press(" {right} {right}  \r").contains("[x] Shape 1")
  expect user.press("{left}{left}20 30 ").contains("Total 50")
  screen = user.press("\t{up}{backspace}{backspace}\t")
  expect screen.contains("Total (↑1)")
    and not screen.contains("Shape 1")
    and screen.contains("Every 2×2")
}

test "a shape that conflicts is kept for later" {
  screen = screen_after("1{down.repeat(4)}9{up.repeat(4)}n \r")
  expect screen.contains("Shape 1 conflicts with A1=1 and Total=9.")
    and screen.contains("[ ] Shape 1")
}

test "the total can't be part of a shape" {
  var user = User {}
  _ = user.press("{down.repeat(4)}n{down} \r")
  expect user.app.puzzle.groups.last() == [12]
}

test "a long list of shapes scrolls" {
  expect screen_after("{"n \r".repeat(12)}\t{up}").contains("[x] Shape 12")
}

test "another size starts over, and undo brings the old square back" {
  var user = User {}
  before = user.press("22 12 n \r{left}{left}")
  expect user.press("z29").contains("How many rows")
  screen = user.press("8")
  expect screen.contains("A B C D E F G H") and screen.contains("48 free choices left")
  _ = user.press(down.repeat(8))
  expect user.press("u") == before
}

test "undo goes back through every change" {
  var user = User {}
  expect user.press("22 12 \t \tc").contains("[ ] Rows")
  expect user.app.puzzle.entries.is_empty()
  expect user.press("u").contains("A1 is your 22") and user.app.puzzle.entries.size == 2
  expect user.press("u").contains("[x] Rows")
  expect user.press("uu").contains("8 free choices left")
  expect user.press("u").contains("nothing to undo")
}

test "undo can take away the shape that's selected" {
  expect screen_after("n \r\t{up}u").contains("Every 2×2 block: 9 groups")
}

test "the screen previews what moves with the cursor, and a nudge does just that" {
  var user = User {}
  open = user.press("z3{down}{right}5{up}{left}")
  expect open.contains("1 ↑1 · (↓1)") and open.contains("C3 must move with it.")
  typed = user.press("2{right}7{right}{left}")
  expect typed.contains("1 2 7↑ 6↓") and typed.contains("2 9↓ 5 1↑")
  nudged = user.press(">><")
  expect nudged.contains("1 2 8↑ 5↓") and nudged.contains("2 8↓ 5 2↑")
  expect user.press("{right}>").contains("Only a number that you typed")
}

test "a nudge can't overflow" {
  expect screen_after("{Int.max_value()}>").contains("more digits")
}

const lo_shu = "z32 7 6 "

fn saved_card(number: Int) -> Text {
  (Fs.files.get("magic-card-{number}.svg") else panic("it wasn't saved")).utf8_lossy()
}

test "a finished square is saved under a name that's free" {
  Fs.files["magic-card-1.svg"] = copy "precious".bytes
  var user = User {}
  expect user.press("{lo_shu}s\r").contains("Saved as magic-card-2.svg")
  expect user.press("sFor q 50\r").contains("Saved as magic-card-3.svg")
  expect saved_card(1) == "precious" and saved_card(2).contains(default_title)
  expect saved_card(3).contains(">For q 50<") and saved_card(3).contains("adds up to 15")
}

test "nothing is saved for an open square, or after Esc" {
  expect screen_after("22s").contains("needs a finished square")
  expect not screen_after("{lo_shu}sHello{escape}").contains("Title of the card")
  expect Fs.files.is_empty()
}

test "a card that can't be saved is reported, and can be saved later" {
  Fs.free_bytes = 0
  var user = User {}
  expect user.press("{lo_shu}sHello\r").contains("The card wasn't saved")
  Fs.free_bytes = 1 << 20
  expect user.press("s\r").contains("Saved as") and saved_card(1).contains(">Hello<")
}

test "the screen warns as soon as distinct whole numbers are ruled out" {
  var user = User {}
  expect user.press("11 11 ")
    .contains("No square of distinct whole numbers fits: A1 and B1 have to be equal.")
  expect not user.press("u").contains("No square")
  screen = user.press("z3{down.repeat(3)}16 ")
  expect screen.contains("16/3") and screen.contains("B2 is a fraction")
}

// Returns the words on the screen after this much time, in which a search gets one round.
fn User.wait(edit self, time: Duration) -> Text {
  @session.advance(time)
  @press("")
}

test "a search completes the birthday square, and that's what the card shows" {
  var user = User {}
  expect user.press("22 12 18 87f").contains("Looking for")
  screen = user.wait(1ms)
  square = user.app.found else panic("nothing was found")
  expect screen.contains("Every number is whole and distinct")
  expect screen.contains("4 {square.values[12..16].map(value => "{value}").join(" ")}")
  expect user.press("s\r").contains("Saved as")
  expect square.values[..16].all(value => saved_card(1).contains(">{value}<"))
}

test "a found square goes when the puzzle changes, and comes back with undo" {
  var user = User {}
  _ = user.press("22 12 18 87f")
  _ = user.wait(1ms)
  found = user.app.found
  for change in [">", backspace, "5 ", "c", "z4", "\t{up} \t"] {
    _ = user.press(change)
    expect user.app.found is none
    _ = user.press("u{up.repeat(4)}{left.repeat(4)}")
    expect user.app.found == found and found is not none
  }
}

test "a search that times out or is stopped doesn't say that there's no square" {
  var user = User {}
  _ = user.press("22 12 18 87f")
  late = user.wait(search.time_limit + each(0s, 1s))
  expect late.contains("Time ran out. A square may still exist") and not late.contains("No square")
  stopped = user.press("f{escape}")
  expect stopped.contains("Stopped. A square may still exist") and not stopped.contains("No square")
}

test "a search says why there's no square" {
  var user = User {}
  _ = user.press("11 11f")
  expect user.wait(1ms).contains("A1 and B1 have to be equal") and user.app.mode is :numbers
}

const all_keys = [
  "0",
  "1",
  "7",
  "3",
  "4",
  "-",
  " ",
  " ",
  "\r",
  "\t",
  up,
  down,
  left,
  right,
  backspace,
  escape,
  "n",
  "z",
  "c",
  "u",
  "f",
  "s",
  "<",
  ">",
]

test "no keys in any window make it panic" (choices: List<u8>, columns: u8, rows: u8) {
  var user = User { session: ui.Session.new((columns, rows % 50)) }
  for choice in choices.first_items(60) {
    _ = user.press(all_keys[choice % all_keys.size])
    _ = user.wait(2s)
  }
}

test "a pattern whose groups aren't as long as a row comes with a hint" {
  expect screen_after("z6\t{up}").contains("hard to have both")
  expect not screen_after("\t{up}").contains("hard to have both")
}

test "choosing a pattern fills cells in plain sight" {
  var user = User {}
  expect user.press("22 12 18 87 88 \t{up}{up}").contains("2 ▐88▌ ▐a▌")
  expect user.press(" ").contains("2 ▐88▌ ▐17▌")
}
