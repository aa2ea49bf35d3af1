// How the oracle chooses its moves.
import random
import ./board { Position }
import ./rules { Move, max_moves }
import ./search { is_right, keeps_verdict, searched }
import ./verdicts { Table }

// Returns what a move is worth to the side that makes it: 1 if it wins, 0 if it draws, or else -1.
pub fn worth(table: Table, position: Position, move: Move) -> Int {
  require rules.is_legal(position, move)
  proved require table.knows_moves(position)
  claim result == table.says(rules.after(position, move)).worth_to(position.turn)
  claim never panics
  claim terminates

  table.verdict(rules.after(position, move)).worth_to(position.turn)
}

// Lists the moves that no other move beats.
pub fn best_moves(table: Table, position: Position) -> List<Move> {
  proved require table.knows_moves(position)
  claim result.is_empty() == not rules.can_move(position)
  claim every move: Move { result.has(move) == is_best(table, position, move) }
  claim never panics
  claim terminates

  moves = rules.moves(position)
  var found = List<Move>(), best = -1
  for done, move in moves {
    invariant every each in moves[..done] { worth(table, position, each) <= best }
    invariant every each: Move {
      found.has(each) == (moves[..done].has(each) and worth(table, position, each) == best)
    }

    invariant if found.is_empty() { done == 0 and best == -1 }

    value = worth(table, position, move)
    if value > best {
      best = value
      found.clear()
    }

    if value == best { found.push(move) }
  }

  // Any move that was left out is beaten by the first that was found.
  prove if not found.is_empty() {
    rules.is_legal(position, found[0]) and worth(table, position, found[0]) == best
  }

  found
}

// Lists the positions whose verdicts `choose` needs: those after each move, and after each reply.
pub fn needs(position: Position) -> List<Position> {
  claim every table: Table {
    if table.knows_all(result) { can_choose(table, position) }
  }

  var found = List<Position>()
  nexts = rules.next_positions(position)
  for done, next in nexts {
    invariant every table: Table {
      if table.knows_all(found) {
        every each in nexts[..done] { table.knows(each) and table.knows_moves(each) }
      }
    }

    found.push(next)
    found.append(rules.next_positions(next))
  }

  found
}

pub spec fn can_choose(table: Table, position: Position) -> Bool {
  table.knows_moves(position) and every move: Move {
    if rules.is_legal(position, move) { table.knows_moves(rules.after(position, move)) }
  }
}

// Returns none if the game is over.
pub fn choose(table: Table, position: Position, edit rng: random.Rng) -> Move? {
  proved require can_choose(table, position)
  claim (result is none) == not rules.can_move(position)
  claim if result is some(move) { is_best(table, position, move) }
  claim never panics

  // Ties go by chance, so that games differ.
  candidates = best_moves(table, position)
  top = candidates.map(move => appeal(table, position, move)).max() else return none
  prove any move in candidates { appeal(table, position, move) == top }
  favorites = candidates.filter(move => appeal(table, position, move) == top)
  prove favorites.size > 0
  prove every move in favorites { is_best(table, position, move) }
  favorites[rng.below(favorites.size)]
}

// Ranks moves that have the same verdict. Two bits can't say how far off a win is, but any winning
// move will get there, since every game ends.
fn appeal(table: Table, position: Position, move: Move) -> Int {
  require rules.is_legal(position, move)
  proved require can_choose(table, position)
  claim terminates
  claim never panics

  next = rules.after(position, move)
  replies = rules.moves(next).size

  // When it's winning, it finishes the game, or eats, or leaves the least room. There are at most
  // `max_moves` replies, so a jump scores from 0 to just under a finish, and a step below 0.
  if worth(table, position, move) > 0 {
    if replies == 0 { return max_moves }
    return if move.is_jump() { max_moves - replies } else { -replies }
  }

  // Otherwise it sets traps, by leaving the largest share of replies that are mistakes. Two
  // shares that differ do so by at least 1 / max_moves², so in those units they never round alike.
  if replies == 0 { return -1 }
  mistakes = replies - best_moves(table, next).size
  max_moves * max_moves * mistakes / replies
}

pub spec fn is_best(table: Table, position: Position, move: Move) -> Bool {
  require table.knows_moves(position)

  rules.is_legal(position, move) and every other: Move {
    if rules.is_legal(position, other) {
      worth(table, position, other) <= worth(table, position, move)
    }
  }
}

// By a table that's right, the best moves are just those that give nothing away.
pub proof fn best_moves_keep_the_verdict(table: Table, position: Position) {
  require is_right(table), table.knows_moves(position)
  claim every move: Move {
    is_best(table, position, move) == keeps_verdict(position, move)
  }

  if not rules.can_move(position) { return }

  // Some move keeps the verdict.
  search.some_move_keeps(position)

  // And no move does better than that.
  prove every move: Move {
    if rules.is_legal(position, move) {
      worth(table, position, move) == searched(rules.after(position, move)).worth_to(position.turn)
        and worth(table, position, move) <= searched(position).worth_to(position.turn)
    }
  } by {
    // The table's verdicts are the search's, and this is true of those.
    search.no_move_improves(position, move)
  }
}
