// The quick reason that no square fits, and the cells that it points out.
import random
import /test/keyboard { escape, go_to, select_last, toggle }
import ./user { User, user_with_halves }

test "the screen warns as soon as distinct whole numbers are ruled out" {
  var user = User {}
  expect user.press("z34 5 6 ")
    .contains("No square of distinct whole numbers fits: B1 and B2 have to be equal.")
  expect not user.press("u").contains("No square")
  screen = user.press("z3{go_to("Total")}16 ")
  expect screen.contains("16/3") and screen.contains("B2 is a fraction")
}

// Returns the spots that the reason below the square names, and those that have a star.
fn User.pointed_out(edit self) -> List<Size> {
  board = @app.work.puzzle.board
  screen = @press("")
  reason = screen.cut_text(" fits: ").1 else ""
  names = reason.replace("…", " ").replace(",", " ").words().map(word => copy word)
  shown = @tiles()
  List
    .filled_by(board.spot_count(), spot => Size(spot))
    .filter(spot => names.has(board.name(spot)) or shown[spot].starts_with("*"))
}

test "a reason about nine spots shows which they are" {
  var user = User {}
  _ = user.press("z6{toggle(["Broken diagonals"])}{go_to("Total")}201\r")
  some(:fraction(spots)) = copy user.app.obstacle else panic("they can all be whole")
  expect spots.size == 9 and user.pointed_out() == spots.sorted()
  expect user.press("").contains("9 starred spots can't all be whole.")
  expect user.press("s").contains("needs a finished square") and user.pointed_out().is_empty()
}

test "each spot of a reason is named or marked, at every size and whatever else is shown" {
  set_time_limit(120s)
  side = each(3..=8)
  var rng = random.new(u64(side))
  for count in 1..=side * side / 3 {
    var user = user_with_halves(edit rng, side, count)
    some(:fraction(spots)) = copy user.app.obstacle else panic("they can all be whole")
    _ = user.search()
    expect spots.size == count and user.pointed_out() == spots.sorted()

    // The cursor is on one of them, with the preview, a number, a mistake, a shape or a question.
    user.move_to(spots[rng.below(count)])
    for keys in ["", "123456789012", "1/", select_last, "n ", "z"] {
      _ = user.press(keys)
      expect user.pointed_out() == spots.sorted()
      _ = user.press(escape)
    }
  }
}
