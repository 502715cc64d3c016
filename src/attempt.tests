import ./samples { sample }

fn verdict(puzzle: Puzzle, low: Int, high: Int, effort: Size = 100_000) -> Verdict {
  var rng = random.new(1), attempt = Attempt(puzzle, Window { low, high }, effort, 1)
  attempt.run(proof_only(puzzle), Plan(puzzle, edit rng) else panic("its numbers are small"))
}

test "it finds the one square of 1 to 9 that starts with 2 and 7" {
  expect verdict(sample(3, "A1=2 B1=7"), 1, 9) == :found([2, 7, 6, 9, 5, 1, 4, 3, 8, 15])
}

test "it tells trying everything from giving up" {
  puzzle = sample(3, "A1=1")  // A corner of that square is even.
  expect verdict(puzzle, 1, 9) == :exhausted
  expect verdict(puzzle, 1, 9, effort: each(0..3)) == :gave_up
}

test "a plan has a step for each free choice, starting with the total" {
  puzzle = sample(each(3..=8), "A1=2")
  var rng = random.new(1)
  plan = Plan(puzzle, edit rng) else panic("its numbers are small")
  expect plan.steps.size == puzzle.freedom() and plan.steps[0].spot == puzzle.board.total()
  expect plan.known.size + plan.steps.sum(step => 1 + step.followers.size)
    == puzzle.board.spot_count()
}
