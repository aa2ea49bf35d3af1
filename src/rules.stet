// The rules of the game: who may move where, and who has won.
import ./board { Direction, Point, Points, Position, Side, all_points, has, only, points_in, width }

// The fox wins at once if there are fewer geese than this. If the geese run out of moves, this many
// of them draw, and more win.
pub const geese_to_draw = 4

// Each goose has at most three moves, and the fox has fewer than all of them.
pub const max_moves = 3 * board.max_geese

pub type Verdict = fox_wins | geese_win | draw

pub data Move { from: Point, to: Point }

pub fn win_for(side: Side) -> Verdict {
  if side is :fox { :fox_wins } else { :geese_win }
}

pub fn Verdict.winner(self) -> Side? {
  match self {
    :fox_wins => :fox
    :geese_win => :geese
    :draw => none
  }
}

// Returns 1 for a win, 0 for a draw and -1 for a loss.
pub fn Verdict.worth_to(self, side: Side) -> Int {
  claim result == match (self, side) {
    (:fox_wins, :fox) | (:geese_win, :geese) => 1
    (:draw, _) => 0
    (:fox_wins, :geese) | (:geese_win, :fox) => -1
  }

  if self is :draw { 0 } else if self == win_for(side) { 1 } else { -1 }
}

pub proof fn one_wins_and_one_loses(side: Side) {
  claim win_for(side).worth_to(side) == 1 and win_for(side.opponent).worth_to(side) == -1
}

// Returns how the game has ended, or none if it goes on.
pub fn outcome(position: Position) -> Verdict? {
  claim (result is none) == can_move(position)
  claim if result is some(verdict) { verdict == final_verdict(position) }
  claim never panics
  claim terminates

  geese = position.geese.count_ones()
  if geese < geese_to_draw { return :fox_wins }
  if not moves(position).is_empty() { return none }
  if position.turn is :fox or geese > geese_to_draw { :geese_win } else { :draw }
}

// Lists the legal moves. A game that has ended has none.
pub fn moves(position: Position) -> List<Move> {
  // It has each move that the rules allow just once, and no other.
  claim every move: Move {
    result.count_of(move) == Int(is_allowed(position, move.from, move.to))
  }

  claim result.is_empty() == not can_move(position)
  claim result.size <= max_moves
  claim never panics
  claim terminates

  var found = List<Move>()
  found.reserve(max_moves)
  movers = if position.turn is :fox { only(position.fox) } else { position.geese }
  for from in points_in(movers) {
    invariant every move: Move {
      found.count_of(move)
        == Int(is_allowed(position, move.from, move.to) and not has(_rest.left, move.from))
    }

    invariant found.size + most_for_one(position.turn) * _rest.left.count_ones() <= max_moves

    add_moves(edit found, from, destinations(position, from))
  }

  found
}

inline fn add_moves(edit found: List<Move>, from: Point, targets: Points) {
  require targets <= all_points
  claim every move: Move {
    found.count_of(move)
      == (old found).count_of(move) + Int(move.from == from and has(targets, move.to))
  }

  claim found.size == (old found).size + targets.count_ones()

  for to in points_in(targets) {
    invariant every point in 0..25 {
      if has(_rest.left, point) { has(targets, point) }
    }

    invariant every move: Move {
      found.count_of(move)
        == (old found).count_of(move)
          + Int(move.from == from and has(targets, move.to) and not has(_rest.left, move.to))
    }

    invariant found.size + _rest.left.count_ones() == (old found).size + targets.count_ones()

    found.push(Move { from, to })
  }
}

// Lists the positions that the legal moves lead to.
pub fn next_positions(position: Position) -> List<Position> {
  claim every move: Move {
    if is_legal(position, move) { result.has(after(position, move)) }
  }

  moves(position).map(move => after(position, move))
}

pub fn is_legal(position: Position, move: Move) -> Bool {
  claim result == is_allowed(position, move.from, move.to)

  has(destinations(position, move.from), move.to)
}

pub fn after(position: Position, move: Move) -> Position {
  require is_legal(position, move)

  claim result.turn != position.turn
  claim result.fox == if position.turn is :fox { move.to } else { position.fox }
  claim every point in 0..25 {
    has(result.geese, point) == has_goose_after(position, move, point)
  } by bits

  // No goose appears from nowhere, and one is only lost when the fox jumps.
  claim result.geese.count_ones()
    == position.geese.count_ones() - Int(position.turn is :fox and move.is_jump()) by bits

  // Every move brings the end nearer, so no game can go on for ever.
  claim 0 <= countdown(result) < countdown(position) by bits
  claim never panics

  if position.turn is :geese {
    geese = (position.geese & ~only(move.from)) | only(move.to)
    return Position { geese, fox: position.fox, turn: :fox }
  }

  eaten = if move.is_jump() { only((move.from + move.to) / 2) } else { 0 }
  Position { geese: position.geese & ~eaten, fox: move.to, turn: :geese }
}

pub fn Move.is_jump(self) -> Bool {
  (@from / width - @to / width).abs() == 2 or (@from % width - @to % width).abs() == 2
}

// Returns the points that the piece on `from` may move to.
fn destinations(position: Position, from: Point) -> Points {
  claim result <= all_points by bits
  claim result.count_ones() <= most_for_one(position.turn) by bits
  claim every to in 0..25 { has(result, to) == is_allowed(position, from, to) } by bits

  if position.geese.count_ones() < geese_to_draw { return 0 }
  empty = all_points & ~position.geese & ~only(position.fox)
  if position.turn is :geese {
    goose = position.geese & only(from)
    return empty & (step(goose, :down_left) | step(goose, :down) | step(goose, :down_right))
  }

  fox = only(position.fox) & only(from)
  var reached: Points = 0
  for direction in Direction.all {
    beside = step(fox, direction)
    reached |= beside | step(beside & position.geese, direction)
  }

  empty & reached
}

// The most moves that one piece can have, which is one for each line that it may take.
spec fn most_for_one(side: Side) -> Int {
  if side is :fox { 8 } else { 3 }
}

inline fn step(points: Points, direction: Direction) -> Points {
  starts = points & direction.starts
  if direction.offset < 0 { starts >> -direction.offset } else { starts << direction.offset }
}

// The rules again, in rows and columns, as README.md words them.
pub spec fn is_allowed(position: Position, from: Point, to: Point) -> Bool {
  opaque

  down = from / 5 - to / 5
  across = (from % 5 - to % 5).abs()
  distance = max(down.abs(), across)
  is_on_line = down == 0 or across == 0 or (down.abs() == across and (from / 5 + from % 5) % 2 == 0)
  is_free = not has(position.geese, to) and to != position.fox
  position.geese.count_ones() > 3 and is_on_line and is_free and match position.turn {
    :geese => has(position.geese, from) and distance == 1 and down == 1
    :fox => from == position.fox
      and (distance == 1 or (distance == 2 and has(position.geese, (from + to) / 2)))
  }
}

// The lines alone, whatever is on the board. The solver and the audit work from these.
pub spec fn is_step(from: Point, to: Point) -> Bool {
  (down, across) = ((from / 5 - to / 5).abs(), (from % 5 - to % 5).abs())
  down + across == 1 or (down == 1 and across == 1 and from % 2 == 0)
}

pub spec fn is_advance(from: Point, to: Point) -> Bool { is_step(from, to) and to / 5 < from / 5 }

pub spec fn is_jump_over(from: Point, goose: Point) -> Bool {
  is_step(from, goose)
    and 0 <= 2 * (goose / 5) - from / 5 < 5
    and 0 <= 2 * (goose % 5) - from % 5 < 5
}

pub proof fn moves_follow_the_lines(position: Position, from: Point, to: Point) {
  require position.geese.count_ones() > 3, not has(position.geese, to), to != position.fox

  spec middle = (from + to) / 2
  claim is_allowed(position, from, to) == match position.turn {
    :geese => has(position.geese, from) and is_advance(from, to)
    :fox => from == position.fox
      and (is_step(from, to)
        or (from + to == 2 * middle and is_jump_over(from, middle) and has(position.geese, middle)))
  } by bits
}

// A goose that moves takes up its new point, and the fox eats one that it passes over.
spec fn has_goose_after(position: Position, move: Move, point: Point) -> Bool {
  opaque

  match position.turn {
    :geese => point == move.to or (point != move.from and has(position.geese, point))
    :fox => has(position.geese, point) and not is_midway(point, move)
  }
}

spec fn is_midway(point: Point, move: Move) -> Bool {
  2 * (point / 5) == move.from / 5 + move.to / 5 and 2 * (point % 5) == move.from % 5 + move.to % 5
}

pub spec fn can_move(position: Position) -> Bool {
  any move: Move { is_allowed(position, move.from, move.to) }
}

// The verdict on a game in which the side to move can't.
pub spec fn final_verdict(position: Position) -> Verdict {
  match (position.geese.count_ones(), position.turn) {
    (0..=3, _) => :fox_wins
    (4, :geese) => :draw
    else => :geese_win
  }
}

// Read as a number, the flock shrinks when a goose advances or is eaten. A plain step by the fox
// only passes the turn.
pub spec fn countdown(position: Position) -> Int {
  2 * Int(position.geese) + Int(position.turn is :fox)
}
