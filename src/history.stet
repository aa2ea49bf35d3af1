// The moves of a game, by both sides, whether it's being played or has been read from a record.
import ./board { Position, Side }
import ./rules { Move }

// `position` is where the moves have led.
pub type History {
  pub readonly start: Position,
  pub readonly moves: List<Move> = [],
  pub readonly position: Position,
}
  claim reached(@start, @moves) == @position

pub fn History.new(start: Position) -> History { History { start, position: start } }

pub fn History.play(edit self, move: Move) {
  proved require rules.is_legal(@position, move)

  @position = rules.after(@position, move)
  @moves.push(move)
}

// Where these moves lead, or none if one of them is illegal.
pub spec fn reached(start: Position, moves: [Move]) -> Position? {
  claim if result is some(end) { (end.turn == start.turn) == (moves.size % 2 == 0) }

  move = moves.last() else return start
  position = try reached(start, moves[..moves.size - 1])
  if rules.is_legal(position, move) { rules.after(position, move) } else { none }
}

// How many of a game's first moves are this side's.
pub spec fn turns_of(side: Side, start: Position, moves: Int) -> Int {
  (moves + Int(start.turn == side)) / 2
}

pub proof fn each_move_is_legal(start: Position, moves: [Move], index: Int) {
  require reached(start, moves) is not none, 0 <= index < moves.size
  decreases moves.size
  claim reached(start, moves[..index]) is some(position) and rules.is_legal(position, moves[index])

  if index < moves.size - 1 { each_move_is_legal(start, moves[..moves.size - 1], index) }
}
