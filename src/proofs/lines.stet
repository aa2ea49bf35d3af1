part of lines

spec fn are_exact(lengths: [u8]) -> Bool {
  every at in 0..min(lengths.size, position_count) {
    lengths[at] == unknown or is_length_of(address.position_at(at), lengths[at])
  }
}

spec fn is_length_of(position: Position, length: Int) -> Bool {
  searched(position).winner() is some(winner) and wins_in_exactly(position, winner, length)
}

spec fn keeps_win(table: Table, position: Position, winner: Side, move: Move) -> Bool {
  rules.is_legal(position, move) and table.says(rules.after(position, move)) == win_for(winner)
}

// The choice has the right length for its move.
spec fn is_measured(position: Position, winner: Side, choice: Choice) -> Bool {
  rules.is_legal(position, choice.move)
    and wins_in_exactly(
      rules.after(position, choice.move),
      winner,
      choice.length - Int(position.turn == winner),
    )
}

// For the side to move, this move doesn't beat the best so far.
spec fn is_no_better(position: Position, winner: Side, move: Move, best: Choice?) -> Bool {
  opaque

  if not rules.is_legal(position, move) { return true }
  next = rules.after(position, move)
  if searched(next) != win_for(winner) { return true }
  choice = best else return false
  if position.turn == winner {
    not wins_within(next, winner, choice.length - 2)
  } else {
    wins_within(next, winner, choice.length)
  }
}

// The choice begins an exact line, or there's none because the game has been won.
spec fn is_on_line(position: Position, winner: Side, best: Choice?) -> Bool {
  if best is some(choice) {
    is_measured(position, winner, choice) and wins_in_exactly(position, winner, choice.length)
  } else {
    not rules.can_move(position)
      and rules.final_verdict(position) == win_for(winner)
      and wins_in_exactly(position, winner, 0)
  }
}

proof fn keep_the_better(
  position: Position,
  winner: Side,
  best: Choice?,
  choice: Choice,
  is_better: Bool,
) {
  require is_measured(position, winner, choice)
  require is_better == match best {
    none => true
    some(rival) => if position.turn == winner {
      choice.length < rival.length
    } else {
      choice.length > rival.length
    }
  }

  spec kept = if is_better { some(choice) } else { best }
  claim is_no_better(position, winner, choice.move, kept)
  claim every move: Move {
    if is_no_better(position, winner, move, best) { is_no_better(position, winner, move, kept) }
  }

  rival = best else return
  prove every move: Move {
    if rules.is_legal(position, move) and is_no_better(position, winner, move, best) {
      is_no_better(position, winner, move, kept)
    }
  } by {
    // The winner's best only gets shorter, and the loser's only gets longer.
    more_moves_never_hurt(rules.after(position, move), winner, choice.length - 2, rival.length - 2)
    more_moves_never_hurt(rules.after(position, move), winner, rival.length, choice.length)
  }
}

proof fn the_best_is_on_line(position: Position, winner: Side, best: Choice?) {
  require searched(position) == win_for(winner)
  require if best is some(choice) { is_measured(position, winner, choice) }
  require every move: Move {
    if rules.is_legal(position, move) { is_no_better(position, winner, move, best) }
  }

  claim is_on_line(position, winner, best)

  choice = best else {
    if rules.can_move(position) { search.some_move_keeps(position) }
    return
  }

  if position.turn == winner {
    // A move that lets the win go can't be a faster way to it.
    prove every move: Move {
      if rules.is_legal(position, move) {
        not wins_within(rules.after(position, move), winner, choice.length - 2)
      }
    } by {
      search.a_forced_win_is_the_verdict(rules.after(position, move), winner, choice.length - 2)
    }
  } else {
    // The loser has no move that escapes, so all of its moves were compared.
    prove every move: Move {
      if rules.is_legal(position, move) {
        wins_within(rules.after(position, move), winner, choice.length)
      }
    } by {
      search.no_move_improves(position, move)
    }
  }
}

proof fn one_length_is_exact(position: Position, winner: Side, a: Int, b: Int) {
  claim if wins_in_exactly(position, winner, a) and wins_in_exactly(position, winner, b) { a == b }

  // Neither can be less than the other.
  more_moves_never_hurt(position, winner, a, b - 1)
  more_moves_never_hurt(position, winner, b, a - 1)
}
