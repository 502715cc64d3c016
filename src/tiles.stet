// What each spot of the grid shows.
import extra/tui { Style }
import ./app { App }
import ./board { Spot }
import ./grid { Tile }

pub const typed_style = Style { color: :yellow, bold: true }
pub const forced_style = Style { color: :cyan }
const open_style = Style { dim: true }
const blamed_style = Style { color: :red, bold: true, underline: true }

pub fn all(app: App) -> List<Tile> {
  var tiles = List.filled_by(app.puzzle.board.spot_count(), spot => number_tile(app, spot))
  for entry in app.blamed() {
    tiles[entry.spot].style = blamed_style
    tiles[entry.spot].note = "conflict"
  }

  edit cursor = tiles[app.cursor()]
  if not app.draft.is_empty() { cursor = Tile { text: "{app.draft}_", style: typed_style } }
  cursor.style = Style { ..cursor.style, reverse: true, dim: false }
  tiles
}

fn number_tile(app: App, spot: Spot) -> Tile {
  if app.puzzle.typed(spot) is some(value) { return Tile { text: "{value}", style: typed_style } }
  if app.puzzle.value(spot) is some(value) { return Tile { text: "{value}", style: forced_style } }
  Tile { text: "·", style: open_style }
}
