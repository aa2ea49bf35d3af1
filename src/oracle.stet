// How the oracle chooses its moves.
import random
import ./board { Position }
import ./rules { Move }
import ./verdicts { Table }

// Returns what a move is worth to the side that makes it: 1 if it wins, 0 if it draws, or else -1.
pub fn worth(table: Table, position: Position, move: Move) -> Int {
  table.verdict(rules.after(position, move)).worth_to(position.turn)
}

// Lists the moves that no other move beats.
pub fn best_moves(table: Table, position: Position) -> List<Move> {
  claim result.is_empty() == rules.moves(position).is_empty()
  claim every move in result { is_best(table, position, move) }

  moves = rules.moves(position)
  best = moves.map(move => worth(table, position, move)).max() else return []
  moves.filter(move => worth(table, position, move) == best)
}

// Lists the positions whose verdicts `choose` needs: those after each move, and after each reply.
pub fn needs(position: Position) -> List<Position> {
  var found = List<Position>()
  for next in rules.next_positions(position) {
    found.push(next)
    found.append(rules.next_positions(next))
  }

  found
}

// Returns none if the game is over.
pub fn choose(table: Table, position: Position, edit rng: random.Rng) -> Move? {
  claim (result is none) == rules.moves(position).is_empty()
  claim if result is some(move) { is_best(table, position, move) }

  // Ties go by chance, so that games differ.
  candidates = best_moves(table, position)
  top = candidates.map(move => appeal(table, position, move)).max() else return none
  favorites = candidates.filter(move => appeal(table, position, move) == top)
  favorites[rng.below(favorites.size)]
}

// Ranks moves that have the same verdict. Two bits can't say how far off a win is, but any winning
// move will get there, since every game ends.
fn appeal(table: Table, position: Position, move: Move) -> Int {
  next = rules.after(position, move)
  replies = rules.moves(next).size

  // When it's winning, it finishes the game, or eats, or leaves the least room.
  if worth(table, position, move) > 0 {
    return if replies == 0 { 200 } else { 100 * Int(move.is_jump()) - replies }
  }

  // Otherwise it sets traps, by leaving the largest share of replies that are mistakes.
  if replies == 0 { -1 } else { 100 * (replies - best_moves(table, next).size) / replies }
}

pub spec fn is_best(table: Table, position: Position, move: Move) -> Bool {
  rules.moves(position).has(move) and every other in rules.moves(position) {
    worth(table, position, other) <= worth(table, position, move)
  }
}
