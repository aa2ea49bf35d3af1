part of review

proof fn a_game_has_one_list(a: [Slip], b: [Slip], start: Position, moves: [Move]) {
  require are_slips_of(a, start, moves), are_slips_of(b, start, moves)
  decreases moves.size
  claim are_alike(a, b)

  move = moves.last() else return
  earlier = moves[..moves.size - 1]
  position = reached(start, earlier) else return
  slipped = Int(not search.keeps_verdict(position, move))
  a_game_has_one_list(a[..a.size - slipped], b[..b.size - slipped], start, earlier)
}

proof fn the_last_slip_decides(found: [Slip], start: Position, moves: [Move]) {
  require are_slips_of(found, start, moves)
  decreases moves.size
  claim if found.last() is some(slip) {
    slip.number <= turns_of(slip.position.turn, start, moves.size)
  }

  claim if found.last() is some(slip) and slip.after != :draw {
    is_lost_ever_after(slip, start, moves)
  }

  move = moves.last() else return
  earlier = moves[..moves.size - 1]
  position = reached(start, earlier) else return
  if search.keeps_verdict(position, move) { the_last_slip_decides(found, start, earlier) }
}
