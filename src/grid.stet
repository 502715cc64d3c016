// Draws the square and its total, as large as there's room for.
import extra/tui { Frame, Style, display_width, truncate }
import ./board { Board, column_name }

// What one spot shows. The note goes below the text, if there's room.
pub data Tile { text: Text, style: Style, note: Text = "" }

// The room for the rows' numbers.
const margin = 3
const min_tile_width = 4
const usual_tile_width = 9
const line_style = Style { dim: true }

// `tiles` has one for each spot.
pub fn draw(edit frame: Frame, board: Board, tiles: [Tile]) {
  side = board.side
  if frame.columns < margin + side * (min_tile_width + 1) + 1 or frame.rows < 2 * side + 3 {
    return frame.put(1, 0, "Enlarge the window.", Style { bold: true })
  }

  widest = tiles.map(tile => display_width(tile.text)).max() else panic("a board has spots")
  width = min(max(widest + 2, usual_tile_width), (frame.columns - margin - 1) / side - 1)
  height = min(3, (frame.rows - 3) / side - 1)
  draw_lines(edit frame, side, width, height)
  for cell in 0..board.cell_count() {
    left = margin + 1 + cell % side * (width + 1)
    top = 2 + cell / side * (height + 1)
    draw_tile(edit frame, left, top, width, height, tiles[cell])
  }

  total = tiles[board.total()]
  bottom = 2 + side * (height + 1)
  frame.put(margin + 1, bottom, "Total ", Style {})
  frame.append(
    centered(total.text, min(max(widest + 2, width), frame.columns - margin - 7)),
    total.style,
  )
  frame.append(" {total.note}", Style { ..total.style, reverse: false })
}

fn draw_lines(edit frame: Frame, side: Size, width: Size, height: Size) {
  bars = List.filled(side, "─".repeat(width))
  gaps = List.filled(side, " ".repeat(width)).join("│")
  frame.put(margin, 1, "╭{bars.join("┬")}╮", line_style)
  for i in 0..side {
    top = 2 + i * (height + 1)
    frame.put(margin + 1 + i * (width + 1), 0, centered(column_name(i), width), line_style)
    frame.put(1, top + (height - 1) / 2, "{i + 1}", line_style)
    for line in 0..height { frame.put(margin, top + line, "│{gaps}│", line_style) }
    below = if i + 1 < side { "├{bars.join("┼")}┤" } else { "╰{bars.join("┴")}╯" }
    frame.put(margin, top + height, below, line_style)
  }
}

fn draw_tile(edit frame: Frame, left: Int, top: Int, width: Size, height: Size, tile: Tile) {
  middle = (height - 1) / 2
  for line in 0..height {
    text = if line == middle {
      tile.text[..]
    } else if line == middle + 1 {
      tile.note[..]
    } else {
      ""
    }

    frame.put(left, top + line, centered(text, width), tile.style)
  }
}

// A number that's too long ends in an ellipsis, so it can't be taken for another number.
fn centered(text: Str, width: Size) -> Text {
  shown = truncate(text, width)
  spare = width - display_width(shown)
  "{" ".repeat(spare - spare / 2)}{shown}{" ".repeat(spare / 2)}"
}
