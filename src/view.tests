// A Session runs the view with no terminal.

const up = "\x1b[A"
const down = "\x1b[B"
const right = "\x1b[C"
const left = "\x1b[D"
const backspace = "\x7f"
const escape = "\x1b"

type User { app: App = App {}, session: ui.Session = ui.Session.new((80, 24)) }

fn User.frame(edit self) -> tui.Frame {
  @session.render((edit provider) => with ui.View = edit provider { show(edit @app) })
}

// Returns the words on the screen after these keys, without the lines and the spacing.
fn User.press(edit self, keys: Str) -> Text {
  @session.send_keys(keys, uses_alt: false)
  @frame().text().replace("│", " ").words().list().join(" ")
}

fn screen_after(keys: Str) -> Text {
  var user = User {}
  user.press(keys)
}

test "a birthday in the top row forces the total" {
  expect screen_after("").contains("8 free choices left")
  screen = screen_after("22 12 18 87\r")
  expect screen.contains("1 22 12 18 87") and screen.contains("Total 139")
  expect screen.contains("4 free choices left")
}

test "a contradictory entry is refused, and the entries in its way are named and marked" {
  var user = User {}
  _ = user.press("22 12 18 87 5 ")
  before = user.app.puzzle.entries
  screen = user.press("{down.repeat(4)}100\r")
  expect screen.contains("Refused: Total=100 conflicts with A1=22, B1=12, C1=18 and D1=87.")
  expect screen.contains("conflict conflict conflict conflict")
  expect user.app.puzzle.entries == before and not user.press(up).contains("conflict")
}

test "a number can be corrected, dropped, negated and erased" {
  expect screen_after("123{backspace}{right}{left}").contains("A1 is your 12.")
  expect screen_after("123{escape}{right}{left}").contains("A1 is open.")
  expect screen_after("-7{right}{left}").contains("A1 is your -7.")
  expect screen_after("-{right}{left}").contains("A1 is open.")
  expect screen_after("7{right}{left}{backspace}").contains("A1 is open.")
}

test "a number that's too long for an entry isn't cut short silently" {
  expect screen_after("9".repeat(19)).contains("more digits")
  expect screen_after("-9223372036854775808-").contains("more digits")
  screen = screen_after("{"9".repeat(18)}{right}{left}")
  expect screen.contains("9…") and screen.contains("A1 is your {"9".repeat(18)}.")
}

test "a small window says so" {
  var user = User { session: ui.Session.new((60, 10)) }
  expect user.press("").contains("Enlarge the window.")
}
