// An order in which to try numbers in a puzzle's open spots, with what each one then forces. It's
// worked out beforehand, so that the search itself needs only machine integers.
import big { Integer }
import random { Rng }
import ./board { Group, Spot }
import ./equation { Equation }
import ./point { is_ordering }
import ./puzzle { Entry, Puzzle }

// With numbers and factors of this size, the search's sums fit in an Int and its products in an
// i128.
pub type Small = Int where -(1 << 48) <= it <= 1 << 48

// A spot whose number is the constant plus each term's spot times its factor, all over the divisor.
pub data Follower { spot: Spot, constant: i128, terms: List<(Spot, Small)>, divisor: Small }

// A spot to try numbers in, and the spots that are forced once it has one.
pub data Step { spot: Spot, followers: List<Follower> = [] }

// The total is known, or else it's the first step.
pub data Plan { known: List<Entry>, steps: List<Step> }

// Returns none if a number is too large. The puzzle must have no obstacle.
pub fn Plan.new(puzzle: Puzzle, edit rng: Rng) -> Plan? {
  order = spots_in_order(puzzle, edit rng)

  // In this system, a spot's formula only has spots that come before it in the order.
  system = puzzle.system.renumbered(order)
  var plan = Plan { known: [], steps: [] }
  for position, spot in order {
    formula = system.formula(position)
    constant = try small(formula.constant)
    if formula.terms.is_empty() {
      if formula.divisor.to_int() != 1 { panic("a known fraction is an obstacle") }
      plan.known.push(Entry { spot, value: constant })
    } else if formula.terms[0].unknown == position {
      plan.steps.push(Step { spot })
    } else {
      var terms = List<(Spot, Small)>()
      for term in formula.terms { terms.push((order[term.unknown], try small(term.factor))) }
      follower = Follower { spot, constant, terms, divisor: try small(formula.divisor) }
      plan.steps[plan.steps.size - 1].followers.push(follower)
    }
  }

  plan
}

fn small(number: Integer) -> Small? { Small.of(try number.to_int()) }

// Each spot that's chosen freely comes just before those that it forces.
fn spots_in_order(puzzle: Puzzle, edit rng: Rng) -> List<Spot> {
  claim is_ordering(result, puzzle.board.spot_count())

  board = puzzle.board
  groups = puzzle.groups
  var system = copy puzzle.system, order = List<Spot>()
  var open = List.filled_by(board.spot_count(), spot => Spot(spot))
  rng.shuffle(edit open)
  loop {
    invariant is_split(order, open, board.spot_count())

    order.extend(open.filter(spot => system.value(spot) is not none))
    open.retain(spot => not order.has(spot))
    prove is_split(order, open, board.spot_count())
    next = if open.has(board.total()) {
      board.total()
    } else {
      most_pressing(open, groups) else return order
    }

    // Which spots this forces doesn't depend on the number.
    if not system.add(Equation.fixing(board.spot_count(), next, 0)) { panic("the spot is open") }
    order.push(next)
    open.retain(spot => spot != next)
  }
}

// Says that each spot is in just one of the lists, once.
spec fn is_split(order: [Spot], open: [Spot], count: Int) -> Bool {
  order.all_distinct(spot => spot)
    and open.all_distinct(spot => spot)
    and (every spot in order { spot < count and not open.has(spot) })
    and (every spot in open { spot < count })
    and every spot: Spot {
      if spot < count { order.has(spot) or open.has(spot) }
    }
}

// Prefers a cell whose groups are nearly full, so that a wrong number is found out early.
fn most_pressing(open: [Spot], groups: [Group]) -> Spot? {
  var pressure = Map<Spot, F64>()
  for group in groups {
    waiting = group.filter(cell => open.has(cell))
    for cell in waiting { pressure.get_or_insert(cell, 0.0) += 0.5.powi(waiting.size) }
  }

  open.max_by(cell => pressure.get(cell) else 0.0)
}
