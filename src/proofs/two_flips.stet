// Why two flips leave the square that there was, whether or not the first is refused.
part of app

// Nothing calls this. It's here for its claim.
pub fn is_back_after_two_flips(start: App) -> Bool {
  claim result

  var app = copy start
  app.flip()
  spec was_flipped = app.notice is some(:flipped)
  spec between = app.work
  app.flip()
  (before, after) = (start.work, app.work)
  prove after.puzzle.entries == before.puzzle.entries and after.found == before.found by {
    if was_flipped {
      between.puzzle.flips_back(before.puzzle)
      if between.found is some(square) and before.found is some(first) { square.flips_back(first) }
    }
  }

  after.puzzle.board == before.puzzle.board
    and after.puzzle.patterns == before.puzzle.patterns
    and after.puzzle.entries == before.puzzle.entries
    and after.found == before.found
}
