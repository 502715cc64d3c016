import random
import ./patterns { Pattern }
import ./puzzle { Entry, Puzzle }
import ./samples { random_blank, sample }

fn card(typed: Str, title: Str = "") -> Text {
  puzzle = sample(3, typed)
  square = Square.of(puzzle) else panic("it isn't finished")
  svg(square, title, puzzle.entries.map(entry => entry.spot))
}

// Returns the content of each text element.
fn texts(picture: Str) -> List<Text> {
  picture.lines().filter_map(line => {
    element = try line.strip_suffix("</text>")
    copy try element.cut('>').1
  })
}

test "a card has the title, the numbers in reading order and the total" {
  picture = card("B2=5 A1=2 B1=7", "For Ada")
  expect texts(picture).join("|")
    == "For Ada|2|7|6|9|5|1|4|3|8|Each of these 8 groups adds up to 15"
  expect picture.count(gold) == 3
  expect picture.count("fill='{red}'") == 8 * 3
}

test "fractions and negative numbers are written exactly" {
  expect texts(card("Total=1 A1=0 B1=2"))
    .join(" ")
    .trim()
    .starts_with("0 2 -1 -2/3 1/3 4/3 5/3 -4/3 2/3")
}

test "a title can't break the picture, and a long one wraps" {
  lines = texts(card("B2=5 A1=2 B1=7", "<b>&\x01 Many happy returns of the day"))
  expect lines[..2].join("|") == "&lt;b&gt;&amp;  Many happy returns|of the day"
}

test "an open square has no card" { expect Square.of(sample(3, "B2=5 A1=2")) is none }

// Returns the card of a square of zeros, which fits any groups.
fn card_of_zeros(blank: Puzzle) -> Text {
  zeros = List.filled_by(blank.board.spot_count(), spot => Entry { spot, value: 0 })
  svg(Square.of(blank.with_entries(zeros)) else panic("it isn't finished"), "", [])
}

// Returns the cells that each map marks, in reading order.
fn maps_on(picture: Str, board: Board) -> List<Group> {
  cells = List.filled_by(board.cell_count(), cell => Spot(cell))
  picture.lines()
    .filter(
      line => line.starts_with("<rect") and not line.contains("stroke") and not line.contains(paper)
    )
    .chunks(cells.size)
    .map(map => cells.filter(cell => map[cell].contains(red)))
}

fn expect_groups(blank: Puzzle, count: Size) {
  picture = card_of_zeros(blank)
  maps = maps_on(picture, blank.board)
  expect picture.contains("Each of these {count} groups adds up")
  expect maps.size == count and Set.of(maps).size == count
}

test "a group that two patterns have is counted and drawn once" {
  expect_groups(sample(4, "", ["Corners", "Center", "Corner blocks"]), 16)
  expect_groups(sample(4, "", ["Center", "Corner blocks", "Every 2×2 block"]), 19)
  top_row = Pattern { name: "Shape", groups: [[0, 1, 2, 3]], is_chosen: true }
  expect_groups(sample(4).with_patterns(sample(4).patterns + [top_row]), 10)
}

test "a card counts and draws each chosen group exactly once, where it first comes" {
  side = each(3..=8)
  var rng = random.new(u64(side))
  for _ in 0..12 {
    var patterns = copy random_blank(edit rng, side).patterns

    // These shapes have the cells of another group, which may not be chosen, in any order.
    for _ in 0..rng.below(4) {
      var cells =
        rng.choice(patterns.flat_map(pattern => pattern.groups)) else panic("there are rows")
      rng.shuffle(edit cells)
      patterns.push(Pattern { name: "Shape", groups: [cells], is_chosen: true })
    }

    blank = sample(side).with_patterns(patterns)
    var expected = List<Group>()
    for group in blank.groups {
      is_drawn =
        expected.any(other => other.size == group.size and other.all(cell => group.has(cell)))
      if not is_drawn { expected.push(group.sorted()) }
    }

    picture = card_of_zeros(blank)
    expect maps_on(picture, blank.board) == expected
    expect picture.contains("This group adds up") == (expected.size == 1)
    expect picture.contains("Each of these {expected.size} groups") == (expected.size > 1)
  }
}

test "two shapes of the same cells are one group" {
  shape = Pattern { name: "Shape", groups: [[0, 4]], is_chosen: true }
  expect card_of_zeros(sample(3).with_patterns([shape, shape])).contains("This group adds up")
}
