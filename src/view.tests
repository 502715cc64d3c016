// What holds for the whole screen, in every mode. Each subject's own tests are in screen/.
import system { FakeDisk }
import /test/keyboard { backspace, ctrl_h, draw_shape, idle_key, paste, select, up }
import ./screen/user { User, all_keys, lo_shu, screen_after }

with Fs, Disk, FileInfo, FileControl = FakeDisk.new()

test "a window that's too small for the square says so" {
  var user = User { session: ui.Session.new((60, 10)) }
  expect user.press("").contains("Enlarge the window.")
}

test "a paste enters nothing and runs no command, and the screen says so" {
  var user = User {}
  before = user.press(each("", "5 7", "\t", "n ", "z", "f", "5a"))
  expect user.press(paste("22 12 18 87 q")).contains("Numbers have to be typed.")
  expect not user.session.has_quit() and user.press(idle_key) == before
}

test "both lines of keys fit on the screen" {
  screen = screen_after(each("", "z8"))
  first = "arrows move 0-9 type Enter OK Del erase < > nudge b date a arrange"
  second = "t flip Tab patterns n shape f find s save z size c clear u undo q quit"
  expect screen.ends_with("{first} {second}") and not screen.contains("Enlarge")
}

test "no keys in any window make the screen panic" (choices: List<u8>, columns: u8, rows: u8) {
  var user = User { session: ui.Session.new((columns, rows % 50)) }
  for choice in choices.first_items(60) {
    _ = user.press(all_keys[choice % all_keys.size])
    _ = user.wait(2s)
  }
}

test "both kinds of Backspace do the same, wherever they're pressed" (choices: List<u8>) {
  // These lead to each mode, to a notice and to the question about quitting.
  start = each(
    "22",
    "22{up}",
    "22{up}u",
    "{draw_shape("A1")}{select("Shape 1")}",
    "n ",
    "z",
    "b",
    "b1/2\r",
    "f",
    "{lo_shu}sHi",
    "22q",
  )
  var usual = User {}, other = User {}
  expect usual.press(start) == other.press(start)
  for choice in choices.first_items(10) {
    expect usual.press(backspace) == other.press(ctrl_h)

    // Enter would save a card for each user, under different names.
    key = all_keys[choice % all_keys.size]
    if key == "\r" and usual.app.mode is :titling { continue }
    expect usual.press(key) == other.press(key)
  }
}
