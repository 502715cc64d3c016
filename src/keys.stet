// What each key does.
import extra/term_ui as ui
import extra/tui { Key }
import ./app { App }

pub fn listen(edit app: App) {
  ui.on_event(event => {
    :key(key, :plain) = event else return false
    app.notice = none
    press_in_numbers(edit app, key)
    true
  })
}

// Returns two lines that list the keys.
pub fn help(_app: App) -> [Str; 2] {
  ["arrows move · 0-9 type · Enter accept · Del erase", "q quit"]
}

table direction(key: Key) -> (Int, Int)? {
  :up    => (-1, 0)
  :down  => (1, 0)
  :left  => (0, -1)
  :right => (0, 1)
  else   => none
}

fn press_in_numbers(edit app: App, key: Key) {
  match key {
    :char(digit) if digit is '0'..='9' => app.type_digit(digit)
    :char('-') => app.flip_sign()
    :backspace | :delete => app.erase()
    :escape => app.draft.clear()
    :char('q') => ui.quit()
    // Any other key first accepts the number that's being typed.
    else => if app.enter_draft() { run_command(edit app, key) }
  }
}

fn run_command(edit app: App, key: Key) {
  match key {
    :enter | :char(' ') => app.go_to_next_open_spot()
    else => if direction(key) is some((down, right)) { app.move(down, right) }
  }
}
