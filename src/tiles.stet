// What each spot of the grid shows.
import extra/tui { Color, Style }
import ./app { App }
import ./board { Group, Spot }
import ./grid { Tile }
import ./preview { Shift }
import ./status

pub const typed_style = Style { color: :yellow, bold: true }
pub const forced_style = Style { color: :cyan }
pub const found_style = Style { color: :green }
pub const tied_style = Style { color: :magenta, bold: true }
const loose_style = Style { color: :magenta }
const open_mark = "·"
const open_style = Style { dim: true }
const blamed_style = Style { color: :red, bold: true, underline: true }
const group_colors: [Color; 6] = [:green, :magenta, :cyan, :yellow, :blue, :red]

pub fn all(app: App) -> List<Tile> {
  var tiles = List.filled_by(app.work.puzzle.board.spot_count(), spot => number_tile(app, spot))
  match app.mode {
    :numbers => if app.notice is none and app.work.found is none {
      for shift in app.shifts { mark_shift(edit tiles[shift.spot], shift) }
    }
    :sizing | :dating(_) | :searching(_, _) | :titling => {}
    :patterns(selected) => if app.notice is none {
      paint(edit tiles, app.work.puzzle.patterns[selected].groups_to_draw())
    }
    :drawing(cells) => paint(edit tiles, [cells])
  }

  for entry in app.blamed() {
    tiles[entry.spot].style = blamed_style
    tiles[entry.spot].note = "conflict"
  }

  if app.mode is not :patterns(_) { mark_cursor(edit tiles[app.cursor()], app.draft) }

  // The star goes in front, since a narrow tile loses its end and a low one its note.
  for cell in starred(app) { tiles[cell].text.insert(0, "*") }
  tiles
}

// Returns the cells that can't all be whole, if that's what the screen says and there are several.
fn starred(app: App) -> List<Spot> {
  some(:fraction(cells)) = app.obstacle else return []
  if cells.size > 1 and status.tells_obstacle(app) { cells } else { [] }
}

// An open spot shows the amount behind an arrow, so that it can't be taken for the spot's number,
// and in parentheses if it isn't tied. A number only gets the arrow, with the amount as a note.
fn mark_shift(edit tile: Tile, shift: Shift) {
  arrow = if shift.amount.is_negative() { "↓" } else { "↑" }
  size = "{shift.amount.abs()}"
  if tile.text != open_mark {
    tile.text.add(arrow)
    tile.note = "by {size}"
  } else if shift.is_tied {
    tile = Tile { text: "{arrow}{size}", style: tied_style }
  } else {
    tile = Tile { text: "({arrow}{size})", style: loose_style }
  }
}

fn mark_cursor(edit tile: Tile, draft: Str) {
  if not draft.is_empty() { tile = Tile { text: "{draft}_", style: typed_style } }
  tile.style = Style { ..tile.style, reverse: true, dim: false }
}

// Gives each group a color, and a letter for terminals that have no colors. Numbers stay in view,
// so that the user sees what choosing a pattern fills in.
fn paint(edit tiles: [Tile], groups: [Group]) {
  plain = copy tiles
  for at, group in groups {
    style = Style { color: group_colors[at % group_colors.size], bold: true }
    letter = Char(u8('a' + at))
    for cell in group {
      number = plain[cell].text
      tiles[cell] = if number == open_mark {
        Tile { text: "▐{letter}▌", style }
      } else {
        Tile { text: "▐{number}▌", style, note: "{letter}" }
      }
    }
  }
}

fn number_tile(app: App, spot: Spot) -> Tile {
  if app.work.puzzle.typed(spot) is some(value) {
    return Tile { text: "{value}", style: typed_style }
  }

  if app.work.puzzle.value(spot) is some(value) {
    return Tile { text: "{value}", style: forced_style }
  }

  if app.work.found is some(square) {
    return Tile { text: "{square.values[spot]}", style: found_style }
  }

  Tile { text: open_mark, style: open_style }
}
