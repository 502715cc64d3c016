// Choosing patterns, and drawing and removing shapes.
import /test/keyboard {
  backspace, down, draw_shape, escape, go_to, left, right, select, select_last,
}
import ./user { User, screen_after }

test "a selected pattern is drawn on the square, and choosing it uses up freedom" {
  var user = User {}
  expect user.press(select("Corner blocks")).contains("1 ▐a▌ ▐a▌ ▐b▌ ▐b▌")
  screen = user.press(" ")
  expect screen.contains("[x] Corner blocks") and screen.contains("7 free choices left")
  expect user.press(" ").contains("8 free choices left")
}

test "the screen describes the selected pattern, Enter chooses it, and Left goes back" {
  var user = User {}
  expect user.press(select_last)
    .contains("Every 2×2 block: 9 groups that needn't add up to the total. Not all are drawn.")
  screen = user.press("\r")
  expect screen.contains(
    "Every 2×2 block: 9 groups that must add up to the total. Not all are drawn."
  )
  expect screen.contains("5 free choices left") and user.press(left).contains("A1 is open.")
}

test "choosing a pattern fills cells in plain sight" {
  var user = User {}
  expect user.press("22 12 18 87 88 {select("Corner blocks")}").contains("2 ▐88▌ ▐a▌")
  expect user.press(" ").contains("2 ▐88▌ ▐17▌")
}

test "a pattern whose groups aren't as long as a row comes with a hint" {
  expect screen_after("z6{select("Every 2×2 block")}").contains("hard to have both")
  expect not screen_after(select("Every 2×2 block")).contains("hard to have both")
}

test "a pattern that contradicts the entries isn't chosen" {
  screen = screen_after("1 2{go_to("A2")}3 4{go_to("Total")}11 {select("Corner blocks")} ")
  expect screen.contains(
    "Not chosen: Corner blocks conflicts with A1=1, B1=2, A2=3, B2=4 and Total=11."
  )
  expect screen.contains("[ ] Corner blocks")
}

test "a shape of one's own shares the total until it's removed" {
  var user = User {}
  expect user.press("n\r").contains("at least one cell")
  expect user.press(" {right} {right}  \r").contains("[x] Shape 1")
  expect user.press("{left}{left}20 30 ").contains("Total 50")
  screen = user.press("{select("Shape 1")}{backspace}{backspace}\t")
  expect screen.contains("Total (↑1)")
    and not screen.contains("Shape 1")
    and screen.contains("Every 2×2")
}

test "Space adds a cell to a shape or takes it out, and Esc adds no shape" {
  var user = User {}
  expect user.press("n {right} ").contains("You have 2.")
  expect user.press(" ").contains("You have 1.")
  screen = user.press(escape)
  expect not screen.contains("Shape 1") and screen.contains("8 free choices left")
}

// Reads the names of the chosen shapes off the list, from the top.
fn User.shape_names(edit self) -> List<Text> {
  @press("").split_text("[x] Shape ").list()[1..].map(rest => "Shape {rest.cut(' ').0}")
}

test "a new shape takes the first name that's free, and goes at the end of the list" {
  var user = User {}
  _ = user.press("{draw_shape("A1")}{draw_shape("B1")}")
  expect user.shape_names() == ["Shape 1", "Shape 2"]
  _ = user.press("{select("Shape 1")}{backspace}\t{draw_shape("C1")}")
  expect user.shape_names() == ["Shape 2", "Shape 1"]
}

test "a shape that conflicts is kept for later" {
  screen = screen_after("1{go_to("Total")}9{draw_shape("A1")}")
  expect screen.contains("Shape 1 conflicts with A1=1 and Total=9.")
    and screen.contains("[ ] Shape 1")
}

test "the total can't be part of a shape" {
  var user = User {}
  _ = user.press("{go_to("Total")}n{down} \r")
  expect user.app.work.puzzle.groups.last() == [12]
}

test "a long list of shapes scrolls" {
  expect screen_after("{"n \r".repeat(12)}{select_last}").contains("[x] Shape 12")
}
