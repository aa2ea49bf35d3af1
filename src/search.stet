// The plain exhaustive search, as a definition for claims to use. It's never built.
import ./board { Position, Side }
import ./rules { Move, Verdict, after, can_move, countdown, final_verdict, is_legal, win_for }
import ./verdicts { Table }

// What a search of every line of play finds: the side to move takes the best that's on offer.
pub spec fn searched(position: Position) -> Verdict {
  opaque

  decreases countdown(position)

  if not can_move(position) { return final_verdict(position) }
  win = win_for(position.turn)
  if any move: Move {
    is_legal(position, move) and searched(after(position, move)) == win
  } {
    win
  } else if any move: Move {
    is_legal(position, move) and searched(after(position, move)) == :draw
  } {
    :draw
  } else {
    win_for(position.turn.opponent)
  }
}

// However this side plays, the other can beat it.
pub spec fn is_lost_for(position: Position, side: Side) -> Bool {
  searched(position) == win_for(side.opponent)
}

// The move is legal, and gives nothing away.
pub spec fn keeps_verdict(position: Position, move: Move) -> Bool {
  is_legal(position, move) and searched(after(position, move)) == searched(position)
}

// Each verdict that the table has is the one that the search finds.
pub spec fn is_right(table: Table) -> Bool {
  every position: Position {
    if table.knows(position) { table.says(position) == searched(position) }
  }
}

// A finished game has its outcome, and any other position has the verdict of its best move.
pub spec fn follows_rules(table: Table, position: Position) -> Bool {
  verdict = table.says(position)
  if not can_move(position) { return verdict == final_verdict(position) }
  (any move: Move {
    is_legal(position, move) and table.says(after(position, move)) == verdict
  })
    and every move: Move {
      if is_legal(position, move) {
        table.says(after(position, move)).worth_to(position.turn) <= verdict.worth_to(position.turn)
      }
    }
}

// So a table can be tested without a search, by looking one move ahead of each position.
pub proof fn one_move_ahead_is_enough(table: Table, position: Position) {
  require every each: Position { follows_rules(table, each) }
  decreases countdown(position)
  claim table.says(position) == searched(position)

  prove every move: Move {
    if is_legal(position, move) {
      table.says(after(position, move)) == searched(after(position, move))
    }
  } by {
    one_move_ahead_is_enough(table, after(position, move))
  }
}

// No move improves the verdict for the side that makes it.
pub proof fn no_move_improves(position: Position, move: Move) {
  require is_legal(position, move)
  claim searched(after(position, move)).worth_to(position.turn)
    <= searched(position).worth_to(position.turn)
}

// If the game goes on, some move leaves its verdict as it is.
pub proof fn some_move_keeps(position: Position) {
  require can_move(position)
  claim any move: Move { keeps_verdict(position, move) }
}

// Whatever its opponent does, this side can win with at most this many moves of its own.
pub spec fn wins_within(position: Position, winner: Side, moves: Int) -> Bool {
  opaque

  decreases countdown(position)

  if not can_move(position) {
    return moves >= 0 and final_verdict(position) == win_for(winner)
  }

  if position.turn == winner {
    any move: Move {
      is_legal(position, move) and wins_within(after(position, move), winner, moves - 1)
    }
  } else {
    every move: Move {
      if is_legal(position, move) { wins_within(after(position, move), winner, moves) }
    }
  }
}

// No defence lasts longer than this, and no faster win can be forced.
pub spec fn wins_in_exactly(position: Position, winner: Side, length: Int) -> Bool {
  wins_within(position, winner, length) and not wins_within(position, winner, length - 1)
}

pub proof fn more_moves_never_hurt(position: Position, winner: Side, few: Int, many: Int) {
  decreases countdown(position)
  claim if few <= many and wins_within(position, winner, few) {
    wins_within(position, winner, many)
  }

  spec used = Int(position.turn == winner)
  prove every move: Move {
    if is_legal(position, move)
        and few <= many
        and wins_within(after(position, move), winner, few - used) {
      wins_within(after(position, move), winner, many - used)
    }
  } by {
    more_moves_never_hurt(after(position, move), winner, few - used, many - used)
  }
}

// So only the moves that keep a win can lead to a fast one.
pub proof fn a_forced_win_is_the_verdict(position: Position, winner: Side, moves: Int) {
  decreases countdown(position)
  claim if wins_within(position, winner, moves) { searched(position) == win_for(winner) }

  spec left = moves - Int(position.turn == winner)
  prove every move: Move {
    if is_legal(position, move) and wins_within(after(position, move), winner, left) {
      searched(after(position, move)) == win_for(winner)
    }
  } by {
    a_forced_win_is_the_verdict(after(position, move), winner, left)
  }
}
