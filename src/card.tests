import ./samples { sample }

fn card(typed: Str, title: Str = "") -> Text {
  puzzle = sample(3, typed)
  square = Square.of(puzzle) else panic("it isn't finished")
  svg(square, title, puzzle.entries.map(entry => entry.spot))
}

// Returns the content of each text element.
fn texts(picture: Str) -> List<Text> {
  picture.lines().filter_map(line => {
    element = try line.strip_suffix("</text>")
    copy try element.cut('>').1
  })
}

test "a card has the title, the numbers in reading order and the total" {
  picture = card("B2=5 A1=2 B1=7", "For Ada")
  expect texts(picture).join("|")
    == "For Ada|2|7|6|9|5|1|4|3|8|Each of these 8 groups adds up to 15"
  expect picture.count(gold) == 3
  expect picture.count("fill='{red}'") == 8 * 3
}

test "fractions and negative numbers are written exactly" {
  expect texts(card("Total=1 A1=0 B1=2"))
    .join(" ")
    .trim()
    .starts_with("0 2 -1 -2/3 1/3 4/3 5/3 -4/3 2/3")
}

test "a title can't break the picture, and a long one wraps" {
  lines = texts(card("B2=5 A1=2 B1=7", "<b>&\x01 Many happy returns of the day"))
  expect lines[..2].join("|") == "&lt;b&gt;&amp;  Many happy returns|of the day"
}

test "an open square has no card" { expect Square.of(sample(3, "B2=5 A1=2")) is none }
