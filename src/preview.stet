// Which spots would move together.
import ./board { Spot }
import ./equation { Equation }
import ./fraction { Fraction }
import ./puzzle { Puzzle }
import ./system { System }

// A spot that changes by `amount` when the one at the cursor goes up by 1. If it's tied, the
// cursor's number decides it. Otherwise there's more than one way to make room, and this is one.
pub data Shift { spot: Spot, amount: Fraction, is_tied: Bool }

// Returns a way to add 1 to `spot` that keeps the groups equal and the other entries as they are.
// It's empty if those entries force the spot, and otherwise it includes the spot.
pub fn shifts(puzzle: Puzzle, spot: Spot) -> List<Shift> {
  if puzzle.typed(spot) is none { return shifts_in(puzzle.system, spot) }
  shifts_in(puzzle.without_entry(spot).system, spot)
}

fn shifts_in(system: System, spot: Spot) -> List<Shift> {
  // A free unknown moves as few others as it can, so the smallest of these is easy to follow.
  motions = system.free_unknowns().map(free => system.motion(free))
  useful = motions.filter(motion => motion.has(spot))
  motion = useful.min_by(each => each.size) else return []
  step = motion.get(spot) else panic("it moves the spot")

  var chosen = copy system
  if not chosen.add(Equation.fixing(system.unknown_count, spot, 0)) { panic("the spot is open") }
  motion.map((moved, amount) => Shift {
    spot: moved,
    amount: amount.divided_by(step),
    is_tied: chosen.value(moved) is not none,
  })
}
