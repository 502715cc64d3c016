import ./board { Side }

fn top_row(text: Str, side: Side = 4) -> List<Int>? {
  entries = (try parse(text)).entries(Board { side })
  for at, entry in entries { expect entry.spot == at }
  entries.map(entry => entry.value)
}

test "a date's numbers are in the order written, and a year makes two" {
  expect top_row("22/12/1887", each(4..=8)) == [22, 12, 18, 87]
  expect top_row("2005-03-09") == [20, 5, 3, 9]
  expect top_row("09.03.05") == [9, 3, 5]
  expect top_row("  99 0-0000 ") == [99, 0, 0, 0]
}

test "on 3×3 a year gives only its second number" {
  expect top_row("22 12 1887", 3) == [22, 12, 87]
  expect top_row("2005-03-09", 3) == [5, 3, 9]
}

test "nothing else is a date" {
  text = each(
    "",
    "22/12",
    "22/12/887",
    "22/1887/12",
    "1887/12/1887",
    "-22/12/1887",
    "22 Dec 1887",
    "22/12/1887.",
    "22//12/1887",
    "22  12 1887",
    "22, 12, 1887",
    "22/12/18/87",
    "+2/12/1887",
    "22121887",
    "22/12/١٨",
    "22/12/{"9".repeat(30)}",
  )
  expect parse(text) is none
}

test "just these lengths of the three runs make a date" {
  separator = each("/", "-", ".", " ")
  var accepted = List<Text>()
  for choice in 0..6 * 6 * 6 {
    sizes = [choice / 36, choice / 6 % 6, choice % 6]
    if parse(sizes[..].map(size => "7".repeat(size)).join(separator)) is not none {
      accepted.push("{sizes[0]}{sizes[1]}{sizes[2]}")
    }
  }

  expect accepted.join(" ") == "111 112 114 121 122 124 211 212 214 221 222 224 411 412 421 422"
}
