// What the rows below the square say: the words, each followed by any hint about what to press.
// Whether to send the user to a or b, and where that hint goes, is decided here.
import extra/tui { Run, Style }
import ./app { App, Notice }
import ./arranger
import ./draft { Mistake }
import ./words

// This is fixed, so that the square doesn't jump as the words change.
pub const height = 3

// Says what the last key led to.
pub fn notice(app: App, notice: Notice) -> Text {
  hint = match notice {
    :mistyped(mistake) => remedy(mistake, is_typing: false)
    :search_ended(:blocked(_) | :exhausted) => arranging_hint(app)
    :search_ended(:out_of_time) if app.work.found is none => arranging_hint(app)
    else => none
  }

  followed_by(words.notice(app, notice), hint)
}

// Describes what the user is looking at.
pub fn situation(app: App) -> Text {
  hint: Str? = match app.mode {
    :numbers if app.is_blank() => "Press b to type a birthday."
    :numbers if draft.mistake(app.draft) is some(mistake) => remedy(mistake, is_typing: true)
    else => none
  }

  followed_by(words.situation(app), hint)
}

// The quick reason that no square fits, which goes below the situation.
pub data Warning {
  text: Text,
  rows_above: Size,
  // The hint goes in the sidebar if it would cut off the reason or the situation.
  sidebar_hint: Text? = none,
}

pub fn warning(app: App, width: Size) -> Warning? {
  if not has_room_for_warning(app) { return none }
  reason = words.obstacle(app.work.puzzle, try app.obstacle)
  hint = arranging_hint(app)
  text = followed_by(reason, hint)
  rows_above = rows_left(text, width)
  if hint is some(crowded) and row_count(situation(app), width) > rows_above {
    return Warning { text: reason, rows_above: rows_left(reason, width), sidebar_hint: crowded }
  }

  Warning { text, rows_above }
}

// Says whether the rows give the app's obstacle, if it has one, as a warning or after a search.
pub fn tells_obstacle(app: App) -> Bool {
  has_room_for_warning(app) or app.notice is some(:search_ended(:blocked(_)))
}

fn has_room_for_warning(app: App) -> Bool {
  app.notice is none and app.mode is not :dating(_) | :searching(_, _)
}

// Returns what to try at a dead end.
fn arranging_hint(app: App) -> Str? {
  if arranger.prospect(app.work.puzzle) is not :may_help { return none }
  if app.mode is :numbers { return "Press a to arrange your numbers." }
  "Back in the square, press a to arrange your numbers."
}

table remedy(mistake: Mistake, is_typing: Bool) -> Str? {
  :date | true  => "Press Esc and then b to type a date."
  :date | false => "Press b to type a date."
  _     | true  => "Backspace corrects it, and Esc drops it."
  _     | false => none
}

fn followed_by(take text: Text, hint: Str?) -> Text {
  if hint is some(added) { "{text} {added}" } else { text }
}

fn rows_left(text: Str, width: Size) -> Size { max(height - row_count(text, width), 0) }

fn row_count(text: Str, width: Size) -> Size {
  tui.wrap([Run { text, style: Style {} }], width).size
}
