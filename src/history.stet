// The moves of a game, by both sides.
import ./board { Position }
import ./rules { Move }

// `position` is where the moves have led.
pub type History {
  pub readonly start: Position,
  pub readonly moves: List<Move> = [],
  pub readonly position: Position,
}

pub fn History.new(start: Position) -> History { History { start, position: start } }

pub fn History.play(edit self, move: Move) {
  proved require rules.is_legal(@position, move)

  @position = rules.after(@position, move)
  @moves.push(move)
}
