// What each key does.
import extra/term_ui as ui
import extra/tui { Event, Key }
import ./app { App }
import ./board { Side }

pub fn listen(edit app: App) {
  ui.on_event(event => {
    if event is :paste(_) and app.mode is not :titling | :dating(_) {
      app.report_paste()
      return true
    }

    if app.notice is some(:quit_question) and event is :key(answer, mods) {
      app.clear_notice()
      if answer is :char('y') and mods is :plain { ui.quit() }
      return mods is :plain  // Ctrl-C and Ctrl-Z still have to reach the event loop.
    }

    key = plain_key(event) else return false
    app.clear_notice()
    match app.mode {
      :numbers => press_in_numbers(edit app, key)
      :patterns(selected) => press_in_patterns(edit app, key, selected)
      :drawing(_) => press_in_drawing(edit app, key)
      :sizing => press_in_sizing(edit app, key)
      :dating(_) => if key is :escape { app.mode = :numbers }  // The text field has the others.
      :searching(_, _) => press_in_searching(edit app, key)
      :titling => return false  // The dialog has these keys.
    }

    app.refresh()
    true
  })
}

// Some terminals send Backspace as Ctrl-H, which the text fields take for it too.
table plain_key(event: Event) -> Key? {
  :key(key, :plain)       => key
  :key(:char('h'), :ctrl) => :backspace
  else                    => none
}

// Returns two lines that list the keys.
pub fn help(app: App) -> [Str; 2] {
  if app.notice is some(:quit_question) { return ["", "y quit · any other key go back"] }
  match app.mode {
    // At 80 columns, these have no room for dots between them.
    :numbers => [
      "arrows move  0-9 type  Enter OK  Del erase  < > nudge  b date  a arrange",
      "t flip  Tab patterns  n shape  f find  s save  z size  c clear  u undo  q quit",
    ]
    :patterns(_) => [
      "↑↓ select · Space choose or drop · n new shape · Del remove a shape",
      "Tab back to the square · u undo · q quit",
    ]
    :drawing(_) => ["arrows move · Space add or remove a cell", "Enter finish · Esc cancel"]
    :sizing => ["3-8 choose a size", "Esc cancel"]
    :dating(_) => ["type or paste a date", "Enter accept · Esc cancel"]
    :searching(_, _) => ["", "Esc stop · q quit"]
    :titling => ["type a title", "Enter save · Esc cancel"]
  }
}

table direction(key: Key) -> (Int, Int)? {
  :up    => (-1, 0)
  :down  => (1, 0)
  :left  => (0, -1)
  :right => (0, 1)
  else   => none
}

// What a key can ask for while the cursor is on the numbers.
type Command =
  | move(down: Int, right: Int)
  | next_spot
  | nudge(Int)
  | list_patterns
  | draw_shape
  | ask_for_date
  | find
  | arrange
  | flip
  | save
  | resize
  | clear
  | undo

fn command_for(key: Key) -> Command? {
  match key {
    :enter | :char(' ') => :next_spot
    :char('>') => :nudge(1)
    :char('<') => :nudge(-1)
    :tab => :list_patterns
    :char('n') => :draw_shape
    :char('b') => :ask_for_date
    :char('f') => :find
    :char('a') => :arrange
    :char('t') => :flip
    :char('s') => :save
    :char('z') => :resize
    :char('c') => :clear
    :char('u') => :undo
    else => direction(key).map(((down, right)) => Command.move(down, right))
  }
}

fn press_in_numbers(edit app: App, key: Key) {
  // A command first accepts the number that's being typed, and no other key does.
  if command_for(key) is some(command) {
    if app.enter_draft() { run_command(edit app, command) }
    return
  }

  match key {
    :char('q') => quit_or_ask(edit app)
    :char(char) => app.draft.push_char(char)
    :backspace | :delete => app.erase()
    :escape => app.draft.clear()
    else => {}
  }
}

fn run_command(edit app: App, command: Command) {
  match command {
    :move(down, right) => app.move(down, right)
    :next_spot => app.go_to_next_open_spot()
    :nudge(step) => app.nudge(step)
    :list_patterns => app.mode = :patterns(0)
    :draw_shape => app.start_shape()
    :ask_for_date => app.mode = :dating("")
    :find => app.start_search(new_seed(), ui.elapsed())
    :arrange => app.start_arranging(new_seed(), ui.elapsed())
    :flip => app.flip()
    :save => app.start_card()
    :resize => app.mode = :sizing
    :clear => app.clear_entries()
    :undo => app.undo()
  }
}

fn new_seed() -> u64 { u64(Random.below(Int.max_value())) }

fn press_in_patterns(edit app: App, key: Key, selected: Size) {
  count = app.work.puzzle.patterns.size
  match key {
    :up => app.mode = :patterns((selected + count - 1) % count)
    :down => app.mode = :patterns((selected + 1) % count)
    :enter | :char(' ') => app.toggle_pattern(selected)
    :backspace | :delete => app.remove_shape(selected)
    :char('n') => app.start_shape()
    :char('u') => app.undo()
    :tab | :escape | :left => app.mode = :numbers
    :char('q') => quit_or_ask(edit app)
    else => {}
  }
}

fn press_in_drawing(edit app: App, key: Key) {
  match key {
    :char(' ') => app.toggle_shape_cell()
    :enter => app.finish_shape()
    :escape => app.mode = :numbers
    else => if direction(key) is some((down, right)) { app.move(down, right) }
  }
}

fn press_in_sizing(edit app: App, key: Key) {
  match key {
    :char(char) => if char.to_digit(10) is some(digit) and Side.of(digit) is some(side) {
      app.start_over(side)
    }
    :escape => app.mode = :numbers
    else => {}
  }
}

fn press_in_searching(edit app: App, key: Key) {
  match key {
    :escape => app.stop_search()
    :char('q') => {
      app.stop_search()
      quit_or_ask(edit app)
    }
    else => {}
  }
}

fn quit_or_ask(edit app: App) {
  if app.has_anything_to_lose() { app.ask_to_quit() } else { ui.quit() }
}
