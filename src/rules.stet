// The rules of the game: who may move where, and who has won.
import ./board { Direction, Point, Points, Position, Side, all_points, has, only, points_in, width }

// The fox wins at once if there are fewer geese than this. If the geese run out of moves, this many
// of them draw, and more win.
pub const geese_to_draw = 4

pub type Verdict = fox_wins | geese_win | draw

pub data Move { from: Point, to: Point }

pub fn win_for(side: Side) -> Verdict {
  if side is :fox { :fox_wins } else { :geese_win }
}

// Returns 1 for a win, 0 for a draw and -1 for a loss.
pub fn Verdict.worth_to(self, side: Side) -> Int {
  if self is :draw { 0 } else if self == win_for(side) { 1 } else { -1 }
}

// Returns how the game has ended, or none if it goes on.
pub fn outcome(position: Position) -> Verdict? {
  geese = position.geese.count_ones()
  if geese < geese_to_draw { return :fox_wins }
  if not moves(position).is_empty() { return none }
  if position.turn is :fox or geese > geese_to_draw { :geese_win } else { :draw }
}

// Lists the legal moves. A game that has ended has none.
pub fn moves(position: Position) -> List<Move> {
  var found = List<Move>()
  found.reserve(3 * board.max_geese)
  movers = if position.turn is :fox { only(position.fox) } else { position.geese }
  for from in points_in(movers) {
    for to in points_in(destinations(position, from)) { found.push(Move { from, to }) }
  }

  found
}

// Lists the positions that the legal moves lead to.
pub fn next_positions(position: Position) -> List<Position> {
  moves(position).map(move => after(position, move))
}

pub fn is_legal(position: Position, move: Move) -> Bool {
  claim result == is_allowed(position, move.from, move.to)

  has(destinations(position, move.from), move.to)
}

pub fn after(position: Position, move: Move) -> Position {
  require is_legal(position, move)

  // Every move brings the end nearer, so no game can go on for ever.
  claim 0 <= countdown(result) < countdown(position) by bits

  if position.turn is :geese {
    geese = (position.geese & ~only(move.from)) | only(move.to)
    return Position { geese, fox: position.fox, turn: :fox }
  }

  eaten = if move.is_jump() { only((move.from + move.to) / 2) } else { 0 }
  Position { geese: position.geese & ~eaten, fox: move.to, turn: :geese }
}

pub fn Move.is_jump(self) -> Bool {
  (@from / width - @to / width).abs() == 2 or (@from % width - @to % width).abs() == 2
}

// Returns the points that the piece on `from` may move to.
fn destinations(position: Position, from: Point) -> Points {
  claim result <= all_points by bits
  claim every to in 0..25 { has(result, to) == is_allowed(position, from, to) } by bits

  if position.geese.count_ones() < geese_to_draw { return 0 }
  empty = all_points & ~position.geese & ~only(position.fox)
  if position.turn is :geese {
    goose = position.geese & only(from)
    return empty & (step(goose, :down_left) | step(goose, :down) | step(goose, :down_right))
  }

  fox = only(position.fox) & only(from)
  var reached: Points = 0
  for direction in Direction.all {
    beside = step(fox, direction)
    reached |= beside | step(beside & position.geese, direction)
  }

  empty & reached
}

inline fn step(points: Points, direction: Direction) -> Points {
  starts = points & direction.starts
  if direction.offset < 0 { starts >> -direction.offset } else { starts << direction.offset }
}

// The rules again, in rows and columns, as README.md words them.
spec fn is_allowed(position: Position, from: Point, to: Point) -> Bool {
  down = from / 5 - to / 5
  across = (from % 5 - to % 5).abs()
  distance = max(down.abs(), across)
  is_on_line = down == 0 or across == 0 or (down.abs() == across and (from / 5 + from % 5) % 2 == 0)
  is_free = not has(position.geese, to) and to != position.fox
  position.geese.count_ones() > 3 and is_on_line and is_free and match position.turn {
    :geese => has(position.geese, from) and distance == 1 and down == 1
    :fox => from == position.fox
      and (distance == 1 or (distance == 2 and has(position.geese, (from + to) / 2)))
  }
}

// Read as a number, the flock shrinks when a goose advances or is eaten. A plain step by the fox
// only passes the turn.
spec fn countdown(position: Position) -> Int {
  2 * Int(position.geese) + Int(position.turn is :fox)
}
