// Types into the built program, PROGRAM, on a terminal of its own, and checks what it draws. Each
// scene starts the program afresh in a new folder, so none depends on another.
import exec
import io
import settings
import tasks
import extra/tui
import ./keyboard { backspace, ctrl_h, escape, go_to, paste, right, toggle }

fn main() {
  save_a_birthday_card()
  type_a_birthday_by_hand()
  arrange_on_3_by_3()
  run_out_of_time()
  use_the_longest_entries()
  flip_the_largest_square()
  repeat_the_longest_entry()
  arrange_the_most_numbers()
}

// The running program. `screen` is a terminal emulator, which plays its output.
type Workshop { child: exec.Child, screen: tui.Pane }

fn Workshop.start(folder: Path) -> Workshop {
  program = settings.program("PROGRAM") else panic("PROGRAM isn't set")
  io.make_folders(folder)
  options = exec.Start {
    input: :terminal,
    output: :terminal,
    folder,
    rows: 24,
    columns: 80,
    input_permit: exec.any_input(),
  }

  :started(child) = exec.start(program, options) else panic("it didn't start")
  var workshop = Workshop { child, screen: tui.Pane.new(80, 24, 0) }
  workshop.wait_for("8 free choices left")
  workshop
}

fn Workshop.send(self, keys: Str) {
  terminal = Exec.stream(@child, :input) else panic("it has no terminal")
  terminal.add(keys.bytes)
}

// Returns the next of its output, or none once it has ended.
fn Workshop.receive(self) -> List<u8>? {
  terminal = Exec.stream(@child, :input) else panic("it has no terminal")
  tasks.limit_waits(10s, () => terminal.next())
}

fn Workshop.wait_for(edit self, text: Str) {
  while not @screen.frame(0).text().contains(text) {
    output = @receive() catch _ { none }
    _ = @screen.push(output else panic("it didn't show {text}, but {@screen.frame(0).text()}"))
  }
}

// Types the keys, and waits until the screen shows the text.
fn Workshop.press(edit self, keys: Str, shows: Str) {
  @send(keys)
  @wait_for(shows)
}

fn Workshop.quit(edit self) {
  @press("q", shows: "Quit and lose this square?")
  @send("y")

  // Read to the end, since it can't end while the terminal's buffer is full.
  while @receive() is not none {}
  if not exec.wait_for_end(@child) is :exited(0) { panic("it didn't end cleanly") }
}

const found = "Every number is whole and distinct"
const found_with_repeats = "only yours repeat"
const flipped = "The square was flipped"
const arranging = "Looking for an arrangement"
const arranging_timed_out = "Time ran out. An arrangement may or may not exist"

fn check_birthday_card(path: Path) {
  card = io.read_text(path)
  if not (card.contains(">For Ada<") and card.contains("adds up to 139")) {
    panic("the card is wrong")
  }
}

// This is the example in README.md.
fn save_a_birthday_card() {
  var workshop = Workshop.start("birthday")
  workshop.press("b22/12/1887\r", shows: "139")
  workshop.press("f", shows: found)
  workshop.press("sFor Ada\r", shows: "Saved as magic-card-1.svg")
  workshop.quit()
  check_birthday_card("birthday/magic-card-1.svg")
}

fn type_a_birthday_by_hand() {
  var workshop = Workshop.start("by-hand")
  workshop.press(paste("1 2 3 q"), shows: "Numbers have to be typed")
  workshop.press("23{ctrl_h}2 12 18 88{backspace}7 ", shows: "139")
  workshop.press("f", shows: found)
  workshop.press("t", shows: flipped)
  workshop.press("sFor Ada\r", shows: "Saved as magic-card-1.svg")
  workshop.press("s\r", shows: "Saved as magic-card-2.svg")
  workshop.press("c11 11 19 90 f", shows: found_with_repeats)
  workshop.quit()
  check_birthday_card("by-hand/magic-card-1.svg")
}

fn arrange_on_3_by_3() {
  var workshop = Workshop.start("small")
  workshop.press("z3b{paste("22 12 1887")}\r", shows: "Press a to arrange")
  workshop.press("a", shows: "Moved ")
  workshop.press("z3b3/3/1949\ra", shows: "No arrangement fits")

  // Very few squares have these two numbers.
  workshop.press("z37 19871222f", shows: found)
  workshop.quit()
}

// 6×6 with Corner blocks has no square, but neither search can tell.
fn run_out_of_time() {
  var workshop = Workshop.start("time-out")
  workshop.press("z6{toggle(["Corner blocks"])}f", shows: "A square may or may not exist")
  workshop.press("b22/12/1887\ra", shows: arranging)
  workshop.wait_for(arranging_timed_out)
  workshop.quit()
}

// Spends all 48 free choices of the largest square on the longest entries.
fn use_the_longest_entries() {
  var workshop = Workshop.start("longest")
  entries = List.filled_by(48, i => "{Int.max_value() - i * i} ").join("")
  workshop.press("z8{entries}", shows: "No freedom left")
  workshop.press("a", shows: "Nothing had to move")
  workshop.press("t", shows: flipped)
  workshop.press("u", shows: "The numbers that were found stay")
  workshop.press("{go_to("Total")}1\r", shows: "Refused: Total=1 conflicts with A1=")
  workshop.press("s\r", shows: "Saved as magic-card-1.svg")
  workshop.press("cf", shows: found)
  workshop.quit()
}

fn flip_the_largest_square() {
  var workshop = Workshop.start("flip")
  workshop.press("z8f", shows: found)
  workshop.press("t", shows: flipped)
  workshop.press("{toggle(["Columns"])}f", shows: found)
  workshop.press("t", shows: "Not flipped: the found square")
  workshop.quit()
}

// Returns the keys that start an 8×8 square, and type the number in each of its cells.
fn in_every_cell(number: Int) -> Text {
  row = "{number}{right}".repeat(8)
  "z8{List.filled_by(8, at => "{go_to("A{at + 1}")}{row}").join("")}"
}

fn repeat_the_longest_entry() {
  var workshop = Workshop.start("repeats")
  workshop.press("{in_every_cell(Int.max_value())}f", shows: found_with_repeats)
  workshop.press("t", shows: flipped)
  workshop.press("b1/2/3\r", shows: "Refused: the date conflicts with")
  negative = -Int.max_value()
  workshop.press("{in_every_cell(negative)}a", shows: "because {negative} is negative")
  workshop.quit()
}

// With every cell typed but one, there's the most to arrange.
fn arrange_the_most_numbers() {
  var workshop = Workshop.start("most")
  workshop.press("{in_every_cell(Int.max_value())}{go_to("A8")}{backspace}a", shows: arranging)
  workshop.press(escape, shows: "Stopped. An arrangement may or may not exist")
  workshop.press("a", shows: arranging_timed_out)
  workshop.quit()
}
