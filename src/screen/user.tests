// A user at the workshop, who presses keys and reads the screen. The tests in this folder share it.
import random
import system { FakeDisk }
import extra/term_ui as ui
import extra/tui { Frame }
import /src/app { App }
import /src/board { Spot }
import /src/model { Model }
import /src/search
import /src/view
import /test/keyboard { backspace, down, escape, go_to, left, right, toggle, up }

with Fs, Disk, FileInfo, FileControl = FakeDisk.new()

// These keys make a finished 3×3 square.
pub const lo_shu = "z32 7 6 "

// These keys change the patterns of a fresh square.
pub const no_patterns = toggle(["Rows", "Columns", "Diagonals"])
pub const rows_alone = toggle(["Columns", "Diagonals"])
pub const ramanujan_patterns = toggle(["Corners", "Center", "Corner blocks"])

// Every kind of key that does something, and a few that have no place in a number.
pub const all_keys = [
  "0",
  "1",
  "7",
  "3",
  "4",
  "-",
  " ",
  " ",
  "\r",
  "\t",
  up,
  down,
  left,
  right,
  backspace,
  escape,
  "a",
  "b",
  "n",
  "z",
  "c",
  "u",
  "f",
  "t",
  "s",
  "q",
  "<",
  ">",
  ".",
  "年",
  "\u{301}",
]

// The tests of several subjects look for these words.
pub const only_yours = "Every number is whole, and only yours repeat."
pub const suggestion = "a to arrange your numbers."
pub const was_flipped = "The square was flipped"
pub const question = "Quit and lose this square?"

// A Session runs the view with no terminal.
pub data User { app: App = App.new(), session: ui.Session = ui.Session.new((80, 24)) }

fn User.frame(edit self) -> Frame {
  @session.render((edit provider) => with ui.View = edit provider { view.show(edit @app) })
}

// Returns the words on the screen after these keys, without the lines and the spacing.
pub fn User.press(edit self, keys: Str) -> Text {
  @session.send_keys(keys, uses_alt: false)
  @frame().text().replace("│", " ").words().list().join(" ")
}

pub fn User.move_to(edit self, spot: Spot) {
  board = @app.work.puzzle.board
  _ = @press(go_to(board.name(spot), board.side))
}

// Returns the words on the screen after this much time, in which a search gets one round.
pub fn User.wait(edit self, time: Duration) -> Text {
  @session.advance(time)
  @press("")
}

// Presses the key, and gives its search up to 50 rounds.
pub fn User.search(edit self, key: Str = "f") -> Text {
  var screen = @press(key)
  while @app.mode is :searching(_, _) { screen = @wait(search.time_limit / 50) }
  screen
}

pub fn screen_after(keys: Str) -> Text {
  var user = User {}
  user.press(keys)
}

// Returns a user whose puzzle needs `count` cells to add up to half of an odd total. It has three
// sets of that many, and any two of them make a shape.
pub fn user_with_halves(edit rng: random.Rng, side: Size, count: Size) -> User {
  var user = User {}
  _ = user.press("z{side}{no_patterns}{go_to("Total", side)}9999\r")
  cells = rng.sample(List.filled_by(side * side, cell => Size(cell)), 3 * count)
  for left_out in cells.chunks(count) {
    user.app.mode = :drawing(cells.filter(cell => not left_out.has(cell)))
    _ = user.press("\r")
  }

  user
}

// Returns the entries in reading order, as in "A1=22 Total=139".
pub fn User.entries(self) -> Text {
  puzzle = @app.work.puzzle
  puzzle.entries
    .sorted_by(entry => entry.spot)
    .map(entry => "{puzzle.board.name(entry.spot)}={entry.value}")
    .join(" ")
}

pub fn entries_after(keys: Str) -> Text {
  var user = User {}
  _ = user.press(keys)
  user.entries()
}

// Reads what each spot shows off the screen, as the user would.
pub fn User.tiles(edit self) -> List<Text> {
  side = @app.work.puzzle.board.side
  screen = @frame().text()
  var tiles = List<Text>()
  for line in screen.lines() {
    parts = line.split_text("│").list()
    if parts[0].trim().to_int() is not none {
      tiles.extend(parts[1..side + 1].map(part => copy part.trim()))
    }

    if line.starts_with("    Total ") {
      tiles.push(line.words().get(1) else panic("the total is blank"))
    }
  }

  expect tiles.size == side * side + 1
  tiles
}

// Returns each spot's number, which is none for an open spot.
pub fn User.numbers(edit self) -> List<Text?> {
  @tiles().map(tile => if tile[0] is '-' | '0'..='9' {
    tile.trim_suffix("↑").trim_suffix("↓")
  } else {
    none
  })
}

// Returns the cells in reading order, with a dot for an open one.
pub fn User.cells(edit self) -> Text {
  @numbers()[..@app.work.puzzle.board.cell_count()].map(number => number else ".").join(" ")
}

// Fixes a spot to a number as the screen writes it, which may be a fraction.
pub fn with_number(model: Model, spot: Size, number: Str) -> Model {
  (top, bottom) = number.cut('/')
  model.fixing(
    spot,
    top.to_int() else panic("{number} is cut short"),
    (bottom else "1").to_int() else panic("{number} is cut short"),
  )
}

// Checks the numbers on the screen against the model, and returns them.
pub fn User.expect_right_numbers(edit self) -> List<Text?> {
  numbers = @numbers()
  puzzle = @app.work.puzzle
  model = Model(puzzle.board, puzzle.groups, puzzle.entries)
  var shown = copy model
  for spot, number in numbers {
    expect (number is not none) == (@app.work.found is not none or model.is_forced(spot))
    if number is some(text) { shown = with_number(shown, spot, text) }
  }

  expect shown.is_possible()
  if @app.work.found is not none {
    cells = numbers[..numbers.size - 1].filter_map(number => (try number).to_u64())
    expect cells.size == puzzle.board.cell_count()
    for cell, number in cells {
      expect puzzle.typed(cell) is not none or cells.count(each => each == number) == 1
    }
  }

  numbers
}

pub fn saved_card(number: Int) -> Text {
  (Fs.files.get("magic-card-{number}.svg") else panic("it wasn't saved")).utf8_lossy()
}

// Returns the card's cells in reading order, each with a star if it's highlighted.
pub fn cells_on(picture: Str) -> List<Text> {
  lines = picture.lines()
  List.filled_by(lines.size, at => at).filter(at => lines[at].contains("dy='0.35em'")).map(at => {
    number = (lines[at].cut('>').1 else panic("it's an element")).trim_suffix("</text>")
    if lines[at - 1].contains("fill='white'") { copy number } else { "{number}*" }
  })
}

// Presses s, and checks that a card is saved just if the square is finished, and has that square.
pub fn User.expect_right_card(edit self, numbers: [Text?]) -> Bool {
  before = copy Fs.files
  if numbers.has(none) {
    expect @press("s").contains("needs a finished square") and Fs.files == before
    return false
  }

  expect @press("s\r").contains("Saved as") and Fs.files.size == before.size + 1
  expect before.all((name, bytes) => Fs.files.get(name) == bytes)
  picture = saved_card(Fs.files.size)
  puzzle = @app.work.puzzle
  var shown = numbers.filter_map(number => number)
  total = shown.pop() else panic("there's a total")
  for entry in puzzle.entries {
    if entry.spot < shown.size { shown[entry.spot].add("*") }
  }

  expect cells_on(picture) == shown
  expect picture.contains(" adds up to {total}<") == not puzzle.groups.is_empty()
  true
}
