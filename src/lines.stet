// Winning lines. The table says who wins but not how soon, so this searches the positions that keep
// the win.
part proofs/lines

import ./address { address_of, position_count }
import ./board { Position, Side }
import ./history { reached, turns_of }
import ./rules { Move, win_for }
import ./search { is_right, more_moves_never_hurt, searched, wins_in_exactly, wins_within }
import ./verdicts { Table }

// Both sides' moves to the end of a game. `length` counts the winner's.
pub data Line { winner: Side, length: Int, moves: List<Move> }

// The line is legal, ends in the winner's win and has `length` of their moves. No defence lasts
// longer, and no faster win can be forced.
pub spec fn Line.is_exact(self, start: Position) -> Bool {
  reached(start, @moves) is some(end)
    and not rules.can_move(end)
    and rules.final_verdict(end) == win_for(@winner)
    and @length == turns_of(@winner, start, @moves.size)
    and wins_in_exactly(start, @winner, @length)
}

// `lengths` has a byte for each address, so a whole review searches no position twice, and its
// memory doesn't depend on the game.
pub type Finder { pub readonly table: Table, lengths: List<u8> }
  where lengths.size == position_count
  claim @table.knows_everything()
  claim if is_right(@table) { are_exact(@lengths) }

// No line is this long, since the geese have at most 23 moves in them.
const unknown: u8 = 255

pub fn Finder.new(take table: Table) -> Finder {
  proved require table.knows_everything()
  claim result.table == table

  Finder { table, lengths: List.filled(position_count, unknown) }
}

// Returns the fastest win against the longest defence, or none if the position is drawn.
pub fn Finder.line(edit self, position: Position) -> Line? {
  claim @table == old @table
  claim if is_right(@table) { (result is none) == (searched(position) == :draw) }
  claim if is_right(@table) and result is some(line) { line.is_exact(position) }

  winner = try @table.verdict(position).winner()
  length = @length(position, winner)
  var moves = List<Move>(), now = position
  while @choose(now, winner) is some(choice) {
    invariant @table == old @table and reached(position, moves) == now
    invariant if is_right(@table) {
      wins_in_exactly(now, winner, length - turns_of(winner, position, moves.size))
    }

    proof one_length_is_exact(
      now,
      winner,
      choice.length,
      length - turns_of(winner, position, moves.size),
    )
    moves.push(choice.move)
    now = rules.after(now, choice.move)
  }

  proof one_length_is_exact(now, winner, 0, length - turns_of(winner, position, moves.size))
  Line { winner, length, moves }
}

// A move, and the length of the line that begins with it.
data Choice { move: Move, length: Int }

// The winner hurries, the loser holds out, and the first move wins a tie. Returns none if the game
// is over.
fn Finder.choose(edit self, position: Position, winner: Side) -> Choice? {
  proved require @table.says(position) == win_for(winner)
  claim @table == old @table
  claim if result is some(choice) { keeps_win(@table, position, winner, choice.move) }
  claim if is_right(@table) { is_on_line(position, winner, result) }

  is_winning = position.turn == winner
  var best: Choice? = none
  moves = rules.moves(position)
  for done, move in moves {
    invariant if is_right(@table) and best is some(choice) { is_measured(position, winner, choice) }
    invariant if is_right(@table) {
      every each in moves[..done] { is_no_better(position, winner, each, best) }
    }

    next = rules.after(position, move)
    if @table.verdict(next) != win_for(winner) { continue }

    length = @length(next, winner) + Int(is_winning)
    is_better = match best {
      none => true
      some(rival) => if is_winning { length < rival.length } else { length > rival.length }
    }

    proof if is_right(@table) {
      keep_the_better(position, winner, best, Choice { move, length }, is_better)
    }

    if is_better { best = Choice { move, length } }
  }

  proof if is_right(@table) { the_best_is_on_line(position, winner, best) }
  best
}

fn Finder.length(edit self, position: Position, winner: Side) -> Int {
  proved require @table.says(position) == win_for(winner)
  claim @table == old @table
  claim if is_right(@table) { wins_in_exactly(position, winner, result) }

  proof address.board_comes_back(position)
  at = address_of(position)
  if @lengths[at] != unknown { return @lengths[at] }

  length = @choose(position, winner)?.length else 0
  @lengths[at] = u8(length)
  length
}
