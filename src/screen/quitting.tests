// Quitting with q, and the question that it asks first.
import /src/puzzle { Entry }
import /src/search
import /test/keyboard { draw_shape, escape, go_to, idle_key, idle_keys, paste, select, toggle }
import ./user { User, all_keys, question }

test "with nothing to lose, q quits at once" {
  var user = User {}
  _ = user.press("{each("", "\t", toggle(["Rows"]), "z5", "22{escape}", "22 c", "f")}q")
  expect user.session.has_quit()
}

test "q asks before it loses a found square, and then y quits" {
  var user = User {}
  _ = user.press("22 12 18 87")
  _ = user.search()
  before = user.numbers()
  expect user.press("q").contains(question) and not user.session.has_quit()
  expect not user.press("c").contains(question) and user.numbers() == before
  expect not user.press("y{escape}").contains(question) and not user.session.has_quit()
  _ = user.press("qy")
  expect user.session.has_quit()
}

test "the question about quitting keeps the number that's being typed" {
  var user = User {}
  expect user.press("22q").contains(question) and user.app.work.puzzle.entries.is_empty()
  _ = user.press("{escape}\r")
  expect user.app.work.puzzle.entries == [Entry { spot: 0, value: 22 }]
}

// These are Shift-Tab, Ctrl-Right and Ctrl-Y.
const modified_keys = ["\x1b[Z", "\x1b[1;5C", "\x19"]

test "with anything to lose q asks, and any key but y only goes back" {
  // These make an entry, a total, a number being typed, a shape, an unchosen one and a found
  // square.
  work = each(
    "22 ",
    "{go_to("Total")}34 ",
    "-",
    draw_shape("A1"),
    "{draw_shape("A1")}{select("Shape 1")} ",
    "f",
  )
  var user = User {}
  _ = user.press(work)
  _ = user.wait(1ms)
  screen = user.press(idle_key)
  for key in all_keys[..] + idle_keys[..] + modified_keys[..] + ["Y"] {
    expect user.press("q").contains(question)
    expect user.press(key) == screen and not user.session.has_quit()
  }

  var unasked = User {}
  _ = unasked.press(work)
  _ = unasked.wait(1ms)
  for _ in 0..3 { expect user.press("u") == unasked.press("u") }
}

test "q stops a search, and then asks" {
  var user = User {}
  expect user.press("22 12 18 87fq").contains(question)
  expect user.wait(search.time_limit).contains(question)
  _ = user.press("n")
  expect user.app.mode is :numbers and user.app.work.found is none
  expect user.app.work.puzzle.entries.size == 4
}

test "a paste neither asks to quit nor answers the question" {
  var user = User {}
  expect not user.press("22 {paste("q")}").contains(question)
  expect user.press("q{paste("y")}").contains("have to be typed") and not user.session.has_quit()
}
