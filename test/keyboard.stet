// What to type into the workshop, for the script here and the tests in src/screen.

pub const up = "\x1b[A"
pub const down = "\x1b[B"
pub const right = "\x1b[C"
pub const left = "\x1b[D"
pub const backspace = "\x7f"
pub const ctrl_h = "\x08"  // This is what Backspace sends on some terminals.
pub const escape = "\x1b"

// This is Home. All that it does is take away what the screen said about the last key.
pub const idle_key = "\x1b[H"

// The others are End, Insert, Page Up and F5.
pub const idle_keys = [idle_key, "\x1b[F", "\x1b[2~", "\x1b[5~", "\x1b[15~"]

pub fn paste(text: Str) -> Text { "\x1b[200~{text}\x1b[201~" }

// Returns the arrows that reach a spot, such as "B2" or "Total", from anywhere on a board that's no
// larger than `side`.
pub fn go_to(spot: Str, side: Size = 8) -> Text {
  to_first_cell = "{up.repeat(side)}{left.repeat(side)}"
  if spot == "Total" { return "{to_first_cell}{down.repeat(side)}" }
  column = "ABCDEFGH".find(spot[0]) else panic("{spot} has no column")
  row = "12345678".find(spot[1]) else panic("{spot} has no row")
  "{to_first_cell}{down.repeat(row)}{right.repeat(column)}"
}

// Returns the keys that add a shape of these cells, as in "A1 B2". The cursor ends on the last.
pub fn draw_shape(cells: Str) -> Text {
  "n{cells.words().map(cell => "{go_to(cell)} ").join("")}\r"
}

// The list of patterns, from the top, once one shape has been drawn.
const listed = [
  "Rows",
  "Columns",
  "Diagonals",
  "Broken diagonals",
  "Corners",
  "Center",
  "Corner blocks",
  "Every 2×2 block",
  "Shape 1",
]

// Returns the keys that go from the square to a pattern in the list, and stay there.
pub fn select(pattern: Str) -> Text {
  select_at(listed.find(pattern) else panic("{pattern} isn't listed"))
}

pub fn select_at(position: Size) -> Text { "\t{down.repeat(position)}" }

// Up goes round from the top of the list to its end.
pub const select_last = "\t{up}"

// Returns the keys that choose each of the patterns, or drop it if it's chosen, and end back in
// the square.
pub fn toggle(patterns: [Str]) -> Text { patterns.map(pattern => "{select(pattern)} \t").join("") }
