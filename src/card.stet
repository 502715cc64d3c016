// A finished square as a picture to print or send: a title, the numbers, and a small map of each
// group.
import markup
import extra/tui
import ./board { Board, Group, Spot }
import ./square { Square }

const width = 600
const margin = 60
const grid_width = width - 2 * margin
const title_columns = 24
const map_width = 48
const map_gap = 12
const maps_per_row = 8

const paper = "#fdf8ec"
const ink = "#27324a"
const gold = "#f3cf6b"
const red = "#b8452f"

// The parts of the picture so far, and where the next one starts.
type Page { parts: List<Html> = [], top: Int = margin }

// Returns an SVG file. The cells of `favorites` are highlighted.
pub fn svg(square: Square, title: Str, favorites: [Spot]) -> Text {
  var page = Page {}
  for line in tui.wrap([tui.Run { text: printable(title) }], title_columns) {
    page.add_line(line.map(run => run.text).join("").trim(), 34)
  }

  page.add_grid(square, favorites)
  groups = distinct(square.groups)
  if not groups.is_empty() {
    page.add_line(caption(square, groups.size), 22)
    for row in groups.chunks(maps_per_row) { page.add_maps(square.board, row) }
  }

  height = page.top + margin - map_gap
  picture: Html = """
    <svg xmlns='http://www.w3.org/2000/svg' width='{width}' height='{height}' viewBox='0 0 {width} {height}'
      font-family='Georgia, serif' text-anchor='middle' fill='{ink}'>
    <rect width='{width}' height='{height}' fill='{paper}'/>
    <rect x='20' y='20' width='{width - 40}' height='{height - 40}' rx='14' fill='none' stroke='{red}' stroke-width='2'/>
    {page.parts}</svg>

    """
  picture.text()
}

// XML has no way to write control characters, U+FFFE or U+FFFF.
fn printable(text: Str) -> Text {
  var kept = ""
  for char in text.chars {
    kept.push_char(if Int(char) is 0..=0x1f | 0x7f..=0x9f | 0xfffe | 0xffff { ' ' } else { char })
  }

  kept
}

// Groups with the same cells are one group, which stays where it first comes.
fn distinct(groups: [Group]) -> List<Group> { Set.of(groups.map(group => group.sorted())).keys() }

fn caption(square: Square, count: Size) -> Text {
  subject = if count == 1 { "This group" } else { "Each of these {count} groups" }
  "{subject} adds up to {square.total()}"
}

// Returns a font size at which the text fits, going by the width of a digit in a wide font.
fn font_size(text: Str, room: Int, largest: Int) -> Text {
  fitting = F64(room) / (0.66 * F64(max(tui.display_width(text), 1)))
  min(fitting, F64(largest)).to_fixed(1)
}

fn Page.add_line(edit self, text: Str, size: Int) {
  fitted = font_size(text, grid_width, size)
  @parts.push("<text x='{width / 2}' y='{@top + size}' font-size='{fitted}'>{text}</text>\n")
  @top += size + 14
}

fn Page.add_grid(edit self, square: Square, favorites: [Spot]) {
  side = square.board.side
  step = grid_width / side
  left = (width - step * side) / 2
  @top += 16
  for cell in 0..square.board.cell_count() {
    (x, y) = (left + cell % side * step, @top + cell / side * step)
    number = "{square.values[cell]}"
    fill = if favorites.has(cell) { gold } else { "white" }
    @parts.push("""
      <rect x='{x}' y='{y}' width='{step}' height='{step}' fill='{fill}' stroke='{ink}' stroke-width='2'/>
      <text x='{x + step / 2}' y='{y + step / 2}' dy='0.35em' font-size='{font_size(number, step - 12, step * 2 / 5)}'>{number}</text>

      """)
  }

  @top += step * side + 24
}

fn Page.add_maps(edit self, board: Board, groups: [Group]) {
  step = map_width / board.side
  left = (width - groups.size * (map_width + map_gap) + map_gap) / 2
  @top += 4
  for at, group in groups {
    for cell in 0..board.cell_count() {
      x = left + at * (map_width + map_gap) + cell % board.side * step
      y = @top + cell / board.side * step
      fill = if group.has(cell) { red } else { "#e6dcc3" }
      @parts.push("<rect x='{x}' y='{y}' width='{step - 1}' height='{step - 1}' fill='{fill}'/>\n")
    }
  }

  @top += map_width + map_gap - 4
}
