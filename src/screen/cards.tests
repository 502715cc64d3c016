// Saving a card with s.
import system { FakeDisk }
import /test/keyboard { escape, paste, toggle }
import ./user { User, lo_shu, saved_card, screen_after }

with Fs, Disk, FileInfo, FileControl = FakeDisk.new()

test "a finished square is saved under a name that's free" {
  Fs.files["magic-card-1.svg"] = copy "precious".bytes
  var user = User {}
  expect user.press("{lo_shu}s\r").contains("Saved as magic-card-2.svg")
  expect user.press("sFor q 50\r").contains("Saved as magic-card-3.svg")
  expect saved_card(1) == "precious" and saved_card(2).contains("A magic square for you")
  expect saved_card(3).contains(">For q 50<") and saved_card(3).contains("adds up to 15")
}

test "a card's title can be pasted" {
  var user = User {}
  expect not user.press("{lo_shu}s{paste("For q 50")}").contains("have to be typed")
  expect user.press("\r").contains("Saved as") and saved_card(1).contains(">For q 50<")
}

test "a title of only spaces gives the usual one" {
  expect screen_after("{lo_shu}s   \r").contains("Saved as")
  expect saved_card(1).contains(">A magic square for you<")
}

test "a found square's card counts a group once, though two patterns have it" {
  var user = User {}
  _ = user.press(toggle(["Center", "Corner blocks", "Every 2×2 block"]))
  _ = user.search()
  expect user.press("s\r").contains("Saved as")
  expect saved_card(1).contains("Each of these 19 groups adds up to 34")
}

test "nothing is saved for an open square, or after Esc" {
  expect screen_after("22s").contains("needs a finished square")
  expect not screen_after("{lo_shu}sHello{escape}").contains("Title of the card")
  expect Fs.files.is_empty()
}

test "a card that can't be saved is reported, and can be saved later" {
  Fs.free_bytes = 0
  var user = User {}
  expect user.press("{lo_shu}sHello\r").contains("The card wasn't saved")
  Fs.free_bytes = 1 << 20
  expect user.press("s\r").contains("Saved as") and saved_card(1).contains(">Hello<")
}
