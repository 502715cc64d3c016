// What a terminal sends for each key, for the script here and the tests in src/screen.

pub const up = "\x1b[A"
pub const down = "\x1b[B"
pub const right = "\x1b[C"
pub const left = "\x1b[D"
pub const backspace = "\x7f"
pub const ctrl_h = "\x08"  // This is what Backspace sends on some terminals.
pub const escape = "\x1b"

// These are Home, End, Insert, Page Up and F5.
pub const idle_keys = ["\x1b[H", "\x1b[F", "\x1b[2~", "\x1b[5~", "\x1b[15~"]

pub fn paste(text: Str) -> Text { "\x1b[200~{text}\x1b[201~" }
