// Each way to put the user's numbers in cells, starting with those that move the fewest. There are
// far too many to list, so they come one at a time.
import random { Rng }
import ./board { Board, Spot }
import ./puzzle { Entry, is_typed }

// Says that these are the first of the typed numbers, each in a spot of its own. A total stays the
// total, and the others go in cells.
spec fn is_start(placed: [Entry], board: Board, typed: [Entry]) -> Bool {
  total = board.side * board.side
  placed.size <= typed.size
    and placed.all_distinct(entry => entry.spot)
    and every at, entry in placed {
      entry.value == typed[at].value
        and entry.spot <= total
        and (entry.spot == total) == (typed[at].spot == total)
    }
}

pub spec fn is_placing(placed: [Entry], board: Board, typed: [Entry]) -> Bool {
  placed.size == typed.size and is_start(placed, board, typed)
}

// It goes through the placings depth first, once for each count of moves. If equal numbers trade
// cells, a placing comes again at a higher count.
pub type Placings {
  pub readonly board: Board,
  pub readonly typed: List<Entry>,
  // How many numbers the placings that are coming now move.
  pub readonly moves: Size = 0,
  starts: List<List<Entry>> = [[]],
}
  claim every start in @starts { is_start(start, @board, @typed) }

// Says that the placing is still to come.
pub spec fn Placings.has_ahead(self, placed: [Entry]) -> Bool {
  count = forced_moves(placed, @typed)
  count > @moves or (count == @moves and any start in @starts { start.is_prefix_of(placed) })
}

pub fn Placings.new(board: Board, take typed: List<Entry>) -> Placings {
  claim result.board == board and result.typed == old typed
  claim every placed: List<Entry> { result.has_ahead(placed) }

  Placings { board, typed }
}

pub fn Placings.is_done(self) -> Bool {
  claim every placed: List<Entry> {
    if result { not @has_ahead(placed) }
  }

  @starts.is_empty() and @moves >= @typed.size
}

// Does a little work, and returns the next placing if that led to one.
pub fn Placings.step(edit self, edit rng: Rng) -> List<Entry>? {
  claim @board == old @board and @typed == old @typed
  claim if result is some(placed) { is_placing(placed, @board, @typed) }

  // None is skipped.
  claim every placed: List<Entry> {
    if is_placing(placed, @board, @typed) and (old self).has_ahead(placed) {
      @has_ahead(placed) or result == placed
    }
  }

  start = @starts.pop() else {
    @moves += 1
    @starts.push([])
    return none
  }

  if start.size == @typed.size {
    return if least_moves(start, @typed) == @moves { start } else { none }
  }

  var longer = extensions(start, @board, @typed, @moves)
  rng.shuffle(edit longer)
  @starts.append(longer)
  none
}

// Returns each way to place the next number that allows for so few moves.
fn extensions(start: [Entry], board: Board, typed: [Entry], moves: Size) -> List<List<Entry>> {
  proved require is_start(start, board, typed) and start.size < typed.size
  claim every longer in result { is_start(longer, board, typed) }
  claim every placed: List<Entry> {
    if is_placing(placed, board, typed)
        and start.is_prefix_of(placed)
        and forced_moves(placed, typed) <= moves {
      result.has(placed[..start.size + 1])
    }
  }

  next = typed[start.size]
  var found = List<List<Entry>>()
  for spot in 0..board.spot_count() {
    invariant every placed: List<Entry> {
      if is_placing(placed, board, typed)
          and start.is_prefix_of(placed)
          and forced_moves(placed, typed) <= moves
          and placed[start.size].spot < spot {
        found.has(placed[..start.size + 1])
      }
    }

    is_right_kind = (spot == board.total()) == (next.spot == board.total())
    if not is_right_kind or start.any(entry => entry.spot == spot) { continue }
    longer = start + [Entry { spot, value: next.value }]

    // A placing that goes on this way moves at least as many numbers.
    prove every placed: List<Entry> {
      if is_placing(placed, board, typed)
          and start.is_prefix_of(placed)
          and placed[start.size].spot == spot {
        longer == placed[..start.size + 1]
          and forced_moves(longer, typed) <= forced_moves(placed, typed)
      }
    } by {
      moves_only_grow(longer, placed, typed)  // Placing more numbers never takes a move back.
    }

    if least_moves(longer, typed) <= moves { found.push(longer) }
  }

  found
}

// Counts the numbers that have left their spot, and those still to be placed whose spot is taken.
fn least_moves(start: [Entry], typed: [Entry]) -> Size {
  claim result == forced_moves(start, typed)

  var count = 0
  for at, home in typed {
    must_move = match start.get(at) {
      some(placed) => placed.spot != home.spot
      none => start.any(entry => entry.spot == home.spot)
    }

    if must_move { count += 1 }
  }

  count
}

spec fn forced_moves(start: [Entry], typed: [Entry]) -> Int {
  claim 0 <= result <= typed.size

  home = typed.last() else return 0
  at = typed.size - 1
  must_move = if at < start.size { start[at].spot != home.spot } else { is_typed(start, home.spot) }
  forced_moves(start, typed[..at]) + Int(must_move)
}

// This is why a start that already moves too many numbers can be dropped.
proof fn moves_only_grow(start: [Entry], placed: [Entry], typed: [Entry]) {
  require start.is_prefix_of(placed),
    placed.all_distinct(entry => entry.spot),
    typed.size <= placed.size
  claim forced_moves(start, typed) <= forced_moves(placed, typed)

  if typed.size > 0 { moves_only_grow(start, placed, typed[..typed.size - 1]) }
}

pub data Move { value: Int, from: Spot, to: Spot }

// Returns the moves in reading order. A number hasn't moved if its cell still has an entry of that
// value, even if that's another of the same.
pub fn moves_between(typed: [Entry], placed: [Entry]) -> List<Move> {
  var arrivals = placed.filter(entry => not typed.has(entry))
  var moves = List<Move>()
  for left in typed.filter(entry => not placed.has(entry)).sorted_by(entry => entry.spot) {
    at = arrivals.find_where(entry => entry.value == left.value) else panic("no number is lost")
    moves.push(Move { value: left.value, from: left.spot, to: arrivals.remove(at).spot })
  }

  moves
}

// Returns the entries of `placed` that some of the typed ones have become by these moves.
pub fn after_moves(followed: [Entry], moves: [Move], placed: [Entry]) -> List<Entry> {
  spots =
    followed.map(entry => moves.first_where(move => move.from == entry.spot)?.to else entry.spot)
  placed.filter(entry => spots.has(entry.spot))
}
