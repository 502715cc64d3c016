// Starting over, and taking changes back.
import /test/keyboard { backspace, draw_shape, go_to, select, toggle }
import ./user { User, screen_after }

test "another size starts over, and undo brings the old square back" {
  var user = User {}
  before = user.press("22 12 {draw_shape("C1")}{go_to("A1")}")
  expect user.press("z29").contains("How many rows")
  screen = user.press("8")
  expect screen.contains("A B C D E F G H") and screen.contains("48 free choices left")
  _ = user.press(go_to("Total"))
  expect user.press("u") == before
}

test "undo goes back through every change" {
  var user = User {}
  expect user.press("22 12 {toggle(["Rows"])}c").contains("[ ] Rows")
  expect user.app.work.puzzle.entries.is_empty()
  expect user.press("u").contains("A1 is your 22") and user.app.work.puzzle.entries.size == 2
  expect user.press("u").contains("[x] Rows")
  expect user.press("uu").contains("8 free choices left")
  expect user.press("u").contains("nothing to undo")
}

test "undo can take away the shape that's selected" {
  expect screen_after("{draw_shape("A1")}{select("Shape 1")}u")
    .contains("Every 2×2 block: 9 groups")
}

test "a found square goes when the puzzle changes, and comes back with undo" {
  var user = User {}
  _ = user.press("22 12 18 87f")
  _ = user.wait(1ms)
  found = user.app.work.found
  for change in [">", backspace, "5 ", "c", "z4", toggle(["Every 2×2 block"])] {
    _ = user.press(change)
    expect user.app.work.found is none
    _ = user.press("u{go_to("A1")}")
    expect user.app.work.found == found and found is not none
  }
}
