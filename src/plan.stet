// An order in which to try numbers in a puzzle's open spots, with what each one then forces. It's
// worked out beforehand, so that the search itself needs only machine integers.
import big { Integer }
import random { Rng }
import ./board { Group, Spot }
import ./completion { is_completion }
import ./equation { Equation }
import ./point { Point, is_ordering }
import ./puzzle { Entry, Puzzle, has_entries }
import ./system { Formula, sum_of }

// With numbers and factors of this size, the search's sums fit in an Int and its products in an
// i128.
pub type Small = Int where -(1 << 48) <= it <= 1 << 48

// A spot whose number is the constant plus each term's spot times its factor, all over the divisor.
pub data Follower { spot: Spot, constant: i128, terms: List<(Spot, Small)>, divisor: Small }

// A spot to try numbers in, and the spots that are forced once it has one.
pub data Step { spot: Spot, followers: List<Follower> = [] }

// The total is known, or else it's the first step.
pub data Plan { known: List<Entry>, steps: List<Step> }

pub spec fn Follower.holds(self, point: Point) -> Bool {
  point.at(@spot) * @divisor == @constant + @terms.sum(term => term.1 * point.at(term.0))
}

pub spec fn followers_hold(steps: [Step], point: Point) -> Bool {
  every step in steps {
    every follower in step.followers { follower.holds(point) }
  }
}

// The spots that have a number after these steps.
pub spec fn spots_after(known: [Entry], steps: [Step]) -> [Spot] {
  last = steps.last() else return known.map(entry => entry.spot)
  spots_after(known, steps[..steps.size - 1])
    + [last.spot]
    + last.followers.map(follower => follower.spot)
}

// Says that each follower has no number yet, and only reads spots that have one.
pub spec fn can_follow(followers: [Follower], done: [Spot], cell_count: Int) -> Bool {
  every at, follower in followers {
    before = done + followers[..at].map(each => each.spot)
    follower.spot <= cell_count
      and not before.has(follower.spot)
      and follower.divisor > 0
      and every term in follower.terms { before.has(term.0) }
  }
}

// Says that no spot gets a number twice, or is read before it has one.
pub spec fn is_orderly(known: [Entry], steps: [Step], cell_count: Int) -> Bool {
  last = steps.last()
    else return known.all_distinct(entry => entry.spot)
      and every entry in known { entry.spot <= cell_count }
  earlier = steps[..steps.size - 1]
  done = spots_after(known, earlier)
  is_orderly(known, earlier, cell_count)
    and last.spot <= cell_count
    and not done.has(last.spot)
    and can_follow(last.followers, done + [last.spot], cell_count)
}

pub proof fn orderly_up_to(known: [Entry], steps: [Step], cell_count: Int, depth: Int) {
  require is_orderly(known, steps, cell_count), 0 <= depth <= steps.size
  claim is_orderly(known, steps[..depth], cell_count)

  if depth < steps.size {
    orderly_up_to(known, steps[..steps.size - 1], cell_count, depth)
  }
}

// Says that following the plan can't miss a completion of the puzzle.
pub spec fn Plan.suits(self, puzzle: Puzzle) -> Bool {
  cell_count = puzzle.board.side * puzzle.board.side
  is_orderly(@known, @steps, cell_count) and is_forced(@known, puzzle) and every point: Point {
    if is_completion(point, puzzle) { followers_hold(@steps, point) }
  }
}

// Says that these are just the numbers that the puzzle forces.
pub spec fn is_forced(known: [Entry], puzzle: Puzzle) -> Bool {
  (every point: Point {
    if is_completion(point, puzzle) { has_entries(point, known) }
  })
    and every cell in 0..puzzle.board.side * puzzle.board.side {
      puzzle.is_open(cell) or any entry in known { entry.spot == cell }
    }
}

// Returns none if a number is too large. The puzzle must have no obstacle.
pub fn Plan.new(puzzle: Puzzle, edit rng: Rng) -> Plan? {
  claim if result is some(plan) { plan.suits(puzzle) }

  order = spots_in_order(puzzle, edit rng)
  known = try known_entries(puzzle)

  // In this system, a spot's formula only has spots that come before it in the order.
  system = puzzle.system.renumbered(order)
  var steps = List<Step>()
  for position, spot in order {
    invariant is_orderly(known, steps, puzzle.board.cell_count())
    invariant every each: Spot {
      spots_after(known, steps).has(each)
        == (spots_after(known, []).has(each) or order[..position].has(each))
    }

    if known.any(entry => entry.spot == spot) { continue }
    formula = system.formula(position)
    if formula.terms[0].unknown == position {
      steps.push(Step { spot })
    } else {
      add_follower(
        edit steps,
        try follower(formula, position, order),
        proof_only(known),
        puzzle.board.cell_count(),
      )
    }
  }

  Plan { known, steps }
}

fn add_follower(
  edit steps: List<Step>,
  take next: Follower,
  known: ProofOnly<List<Entry>>,
  cell_count: Size,
) {
  proved require is_orderly(known, steps, cell_count)
    and can_follow([next], spots_after(known, steps), cell_count)
  claim is_orderly(known, steps, cell_count)
  claim spots_after(known, steps) == spots_after(known, old steps) + [(old next).spot]
  claim every point: Point {
    if followers_hold(old steps, point) and (old next).holds(point) { followers_hold(steps, point) }
  }

  steps[steps.size - 1].followers.push(next)
}

fn known_entries(puzzle: Puzzle) -> List<Entry>? {
  claim if result is some(known) {
    is_forced(known, puzzle) and is_orderly(known, [], puzzle.board.cell_count())
  }

  var known = List<Entry>()
  for spot in 0..puzzle.board.spot_count() {
    invariant known.all_distinct(entry => entry.spot) and every entry in known { entry.spot < spot }
    invariant every cell in 0..spot {
      puzzle.is_open(cell) or any entry in known { entry.spot == cell }
    }

    value = puzzle.value(spot) else continue
    if not value.is_integer() { panic("a known fraction is an obstacle") }
    known.push(Entry { spot, value: try Small.of(try value.to_int()) })
  }

  known
}

fn follower(formula: Formula, position: Size, order: [Spot]) -> Follower? {
  proved require formula.divisor.value() > 0
    and every term in formula.terms { term.unknown < position }
  claim if result is some(made) {
    made.spot == order[position]
      and made.divisor > 0
      and (every term in made.terms { order[..position].has(term.0) })
      and every point: Point {
        if point.denominator == 1 and formula.gives(position, point.renumbered(order)) {
          made.holds(point)
        }
      }
  }

  var terms = List<(Spot, Small)>()
  for done, term in formula.terms {
    invariant every point: Point {
      terms.sum(each => each.1 * point.at(each.0))
        == sum_of(formula.terms[..done], point.renumbered(order))
    }

    terms.push((order[term.unknown], try small(term.factor)))
  }

  Follower {
    spot: order[position],
    constant: try small(formula.constant),
    terms,
    divisor: try small(formula.divisor),
  }
}

fn small(number: Integer) -> Small? { Small.of(try number.to_int()) }

// Each spot that's chosen freely comes just before those that it forces.
fn spots_in_order(puzzle: Puzzle, edit rng: Rng) -> List<Spot> {
  claim is_ordering(result, puzzle.board.spot_count())

  board = puzzle.board
  groups = puzzle.groups
  var system = copy puzzle.system, order = List<Spot>()
  var open = List.filled_by(board.spot_count(), spot => Spot(spot))
  rng.shuffle(edit open)
  loop {
    invariant is_split(order, open, board.spot_count())

    order.extend(open.filter(spot => system.value(spot) is not none))
    open.retain(spot => not order.has(spot))
    prove is_split(order, open, board.spot_count())
    next = if open.has(board.total()) {
      board.total()
    } else {
      most_pressing(open, groups) else return order
    }

    // Which spots this forces doesn't depend on the number.
    if not system.add(Equation.fixing(board.spot_count(), next, 0)) { panic("the spot is open") }
    order.push(next)
    open.retain(spot => spot != next)
  }
}

// Says that each spot is in just one of the lists, once.
spec fn is_split(order: [Spot], open: [Spot], count: Int) -> Bool {
  order.all_distinct(spot => spot)
    and open.all_distinct(spot => spot)
    and (every spot in order { spot < count and not open.has(spot) })
    and (every spot in open { spot < count })
    and every spot: Spot {
      if spot < count { order.has(spot) or open.has(spot) }
    }
}

// Prefers a cell whose groups are nearly full, so that a wrong number is found out early.
fn most_pressing(open: [Spot], groups: [Group]) -> Spot? {
  var pressure = Map<Spot, F64>()
  for group in groups {
    waiting = group.filter(cell => open.has(cell))
    for cell in waiting { pressure.get_or_insert(cell, 0.0) += 0.5.powi(waiting.size) }
  }

  open.max_by(cell => pressure.get(cell) else 0.0)
}
