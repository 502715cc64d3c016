import ./samples { entries }

const small = Board { side: 3 }

fn all_placings(typed: [Entry]) -> List<List<Entry>> {
  var rng = random.new(9), placings = Placings(small, copy typed), all = List<List<Entry>>()
  while not placings.is_done() {
    if placings.step(edit rng) is some(placed) { all.push(placed) }
  }

  all
}

test "each placing comes once, and those that move fewer numbers come first" {
  typed = entries(small, each("A1=1 C1=2 B2=3", "C3=1 Total=15 A1=2 B1=3"))
  all = all_placings(typed)
  expect all.size == 9 * 8 * 7 and Set.of(all).size == all.size and all[0] == typed
  expect all.map(placed => placed.count(entry => not typed.has(entry))).is_sorted()
  for placed in all {
    expect placed.map(entry => entry.value) == typed.map(entry => entry.value)
    expect Set.of(placed.map(entry => entry.spot)).size == typed.size
    expect placed.filter(entry => entry.spot >= 9) == typed.filter(entry => entry.spot == 9)
  }
}

test "on a full board, the placings after the first trade two numbers" {
  typed = List.filled_by(64, spot => Entry { spot, value: spot })
  var rng = random.new(64), placings = Placings(Board { side: 8 }, typed), counts = List<Int>()
  for _ in 0..3000 {
    placed = placings.step(edit rng) else continue
    counts.push(placed.count(entry => not typed.has(entry)))
  }

  expect counts.size > 10 and counts[0] == 0 and counts[1..].all(count => count == 2)
}

test "a number hasn't moved if an equal one takes its cell" {
  typed = entries(small, "B1=1 A1=1 C1=7")
  expect moves_between(typed, entries(small, "A1=1 B1=1 C1=7")).is_empty()
  expect moves_between(typed, entries(small, "C1=1 B1=1 A1=7"))
    == [Move { value: 1, from: 0, to: 2 }, Move { value: 7, from: 2, to: 0 }]
}

test "an entry is followed as the moves say, even if it traded cells with an equal one" {
  (typed, placed) = (entries(small, "A1=1 B1=1 C1=7 A2=9"), entries(small, "B1=1 A1=1 A2=7 C3=9"))
  expect after_moves(entries(small, "A1=1 C1=7"), moves_between(typed, placed), placed)
    == entries(small, "A1=1 A2=7")
}
