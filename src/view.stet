// The layout of the screen.
import extra/term_ui as ui
import extra/tui { Color, Frame, Run, Style }
import ./app { App, Notice }
import ./card
import ./card_file
import ./grid
import ./keys
import ./outcome { Outcome }
import ./search
import ./status { Warning }
import ./tiles
import ./words

const sidebar_width = 26
const default_title = "A magic square for you"
const muted = Style { dim: true }
const warning_style = Style { color: :yellow }

// This runs again after every key or timer, so the state only changes inside a handler.
pub fn show(edit app: App) {
  keys.listen(edit app)
  if app.mode is :searching(_, _) and ui.every("search", 1ms) { app.advance_search(ui.elapsed()) }

  ui.with_size((columns, _) => {
    warning = status.warning(app, width: max(columns - 2, 1))
    ui.row(height: :fill, () => {
      ui.canvas((edit frame) => grid.draw(edit frame, app.work.puzzle.board, tiles.all(app)))
      ui.column(width: :fixed(sidebar_width), () => {
        sidebar(app)
        if warning?.sidebar_hint is some(hint) { ui.text(hint, style: warning_style) }
      })
    })

    ui.column(padding: (1, 0), () => {
      status_rows(edit app, warning)
      for line in keys.help(app) { ui.label(line, style: muted) }
    })
  })

  if app.mode is :titling { card_dialog(edit app) }
}

fn sidebar(app: App) {
  ui.label("Magic Square Workshop", style: Style { bold: true }, align: :center)
  ui.panel(
    "Same total",
    height: :fill,
    () => ui.canvas((edit frame) => list_patterns(edit frame, app)),
  )
  ui.panel("Freedom", () => {
    freedom = app.work.puzzle.freedom()
    ui.label(words.freedom(freedom))
    ui.text("◆".repeat(freedom), style: tiles.typed_style)
  })

  ui.styled_text(
    runs: [
      Run { text: "yours ", style: tiles.typed_style },
      Run { text: "forced ", style: tiles.forced_style },
      Run { text: "found ", style: tiles.found_style },
      Run { text: "moves", style: tiles.tied_style },
    ],
    align: :center,
  )
}

fn list_patterns(edit frame: Frame, app: App) {
  patterns = app.work.puzzle.patterns
  selected: Size? = if app.mode is :patterns(at) { at } else { none }
  first = if selected is some(at) { max(at + 1 - frame.rows, 0) } else { 0 }
  for at, pattern in patterns {
    style = Style {
      bold: pattern.is_chosen,
      dim: not pattern.is_chosen and at != selected,
      reverse: at == selected,
    }

    box = if pattern.is_chosen { "[x]" } else { "[ ]" }
    frame.put(0, at - first, " {box} {pattern.name} ", style)
  }

  if first + frame.rows < patterns.size { frame.put(frame.columns - 1, frame.rows - 1, "↓", muted) }
}

fn status_rows(edit app: App, warning: Warning?) {
  ui.column(height: :fixed(status.height), () => {
    date_field(edit app)
    if app.notice is some(notice) {
      ui.text(status.notice(app, notice), style: Style { color: color_of(notice), bold: true })
    } else if app.mode is :searching(_, started) {
      ui.label(status.situation(app))
      ui.progress_bar(
        Size((ui.elapsed() - started).ms()),
        Size(search.time_limit.ms()),
        width: :fixed(40),
      )
    } else if warning is some(shown) {
      ui.column(height: :at_most(shown.rows_above), () => ui.text(status.situation(app)))
      ui.text(shown.text, style: warning_style)
    } else {
      ui.text(status.situation(app))
    }
  })
}

fn date_field(edit app: App) {
  if app.mode is not :dating(_) { return }
  ui.row(gap: 1, () => {
    ui.label("Date:", style: tiles.typed_style)
    ui.autofocus("date")
    if edit app.mode is :dating(typed) and ui.text_input("date", edit typed) {
      app.enter_date()
      app.refresh()
    }
  })
}

table color_of(notice: Notice) -> Color {
  :search_ended(outcome)    => outcome_color(outcome)
  :arranging_ended(outcome) => outcome_color(outcome)
  :saved(_) or :flipped     => :green
  :quit_question            => :yellow
  else                      => :red
}

fn outcome_color<Find, Reason>(outcome: Outcome<Find, Reason>) -> Color {
  match outcome {
    :found(_) => :green
    :blocked(_) | :exhausted => :red
    :out_of_time | :too_large | :stopped => :yellow
  }
}

fn card_dialog(edit app: App) {
  ui.dialog("card", "Title of the card", () => {
    if ui.text_input("title", edit app.card_title, placeholder: default_title) {
      app.report_saved(save_card(app)) catch e { app.report_not_saved("{e}") }
      app.mode = :numbers
    }

    if ui.is_pressed(:escape) { app.mode = :numbers }
  })
}

// Returns the name of the file.
fn save_card(app: App) -> Text {
  // What's saved is a picture of the square on the screen, which completes the user's puzzle.
  claim before card.svg(square, _, _) {
    app.square() == square and square.completes(app.work.puzzle)
  }

  claim before card_file.save(picture) { last card.svg returned picture }

  square = app.square() else panic("the dialog only opens for a finished square")
  title = if app.card_title.is_blank() { default_title } else { app.card_title[..] }
  picture = card.svg(square, title, app.work.puzzle.entries.map(entry => entry.spot))
  card_file.save(picture)
}
