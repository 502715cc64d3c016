// Types into the built program, PROGRAM, on a terminal of its own, and checks what it draws.
import exec
import io
import net
import settings
import tasks
import extra/tui

// Plays the program's output on `screen`, which is a terminal emulator, until that shows `text`.
fn wait_for(terminal: net.Conn, edit screen: tui.Pane, text: Str) {
  while not screen.frame(0).text().contains(text) {
    output = tasks.limit_waits(10s, () => terminal.next()) catch _ { none }
    _ = screen.push(output else panic("it didn't show {text}, but {screen.frame(0).text()}"))
  }
}

// Returns keys to type, each with what the screen then shows. The second half fills the largest
// square with the longest entries, contradicts them, and then types the same one in every cell.
// Last it makes them all negative, and then fills every cell but one, which leaves the most to
// arrange.
fn session() -> List<(Text, Text)> {
  entries = List.filled_by(48, i => "{Int.max_value() - i * i} ").join("")
  equal_row = "{Int.max_value()}\x1b[C".repeat(8) + "\x1b[D".repeat(7) + "\x1b[B"
  [
    ("\x1b[200~1 2 3 q\x1b[201~", "Numbers have to be typed"),
    ("23\x082 12 18 88\x7f7 ", "139"),
    ("f", "Every number is whole and distinct"),
    ("t", "The square was flipped"),
    ("sFor Ada\r", "Saved as magic-card-1.svg"),
    ("c11 11 19 90 f", "only yours repeat"),
    ("z6\t\x1b[A\x1b[A \tf", "A square may or may not exist"),
    ("b22/12/1887\ra", "Looking for an arrangement"),
    ("", "Time ran out. An arrangement may or may not exist"),
    ("z3b\x1b[200~22 12 1887\x1b[201~\r", "Press a to arrange"),
    ("a", "Moved "),
    ("z3b3/3/1949\ra", "No arrangement fits"),
    ("z37 19871222f", "Every number is whole and distinct"),
    ("z8{entries}", "No freedom left"),
    ("a", "Nothing had to move"),
    ("t", "The square was flipped"),
    ("u", "The numbers that were found stay"),
    ("{"\x1b[B".repeat(8)}1\r", "Refused: Total=1 conflicts with A1="),
    ("s\r", "Saved as magic-card-2.svg"),
    ("cf", "Every number is whole and distinct"),
    ("t", "The square was flipped"),
    ("\t\x1b[B \tf", "Every number is whole and distinct"),
    ("t", "Not flipped: the found square"),
    ("\t\x1b[B \tc{equal_row.repeat(8)}f", "only yours repeat"),
    ("t", "The square was flipped"),
    ("b1/2/3\r", "Refused: the date conflicts with"),
    ("c{equal_row.replace("9223", "-9223").repeat(8)}a", "because -{Int.max_value()} is negative"),
    ("c{equal_row.repeat(8)}\x1b[A\x7fa", "Looking for an arrangement"),
    ("\x1b", "Stopped. An arrangement may or may not exist"),
    ("a", "Time ran out. An arrangement may or may not exist"),
    ("q", "Quit and lose this square?"),
  ]
}

fn main() {
  program = settings.program("PROGRAM") else panic("PROGRAM isn't set")
  options = exec.Start {
    input: :terminal,
    output: :terminal,
    rows: 24,
    columns: 80,
    input_permit: exec.any_input(),
  }

  :started(child) = exec.start(program, options) else panic("it didn't start")
  terminal = Exec.stream(child, :input) else panic("it has no terminal")
  var screen = tui.Pane.new(80, 24, 0)
  wait_for(terminal, edit screen, "8 free choices left")
  for (keys, expected) in session() {
    terminal.add(keys.bytes)
    wait_for(terminal, edit screen, expected)
  }

  terminal.add("y".bytes)

  // Read to the end, since it can't end while the terminal's buffer is full.
  while tasks.limit_waits(10s, () => terminal.next()) is not none {}
  if not exec.wait_for_end(child) is :exited(0) { panic("it didn't end cleanly") }

  card = io.read_text("magic-card-1.svg")
  if not (card.contains(">For Ada<") and card.contains("adds up to 139")) {
    panic("the card is wrong")
  }
}
