// Winning lines. The table says who wins but not how soon, so this searches the positions that keep
// the win.
import ./address { address_of, position_count }
import ./board { Position, Side }
import ./rules { Move, win_for }
import ./verdicts { Table }

// Both sides' moves to the end of a game. `length` counts the winner's.
pub data Line { winner: Side, length: Int, moves: List<Move> }

// `lengths` has a byte for each address, so a whole review searches no position twice, and its
// memory doesn't depend on the game.
pub type Finder { pub readonly table: Table, lengths: List<u8> }
  where lengths.size == position_count
  claim @table.knows_everything()

// No line is this long, since the geese have at most 23 moves in them.
const unknown: u8 = 255

pub fn Finder.new(take table: Table) -> Finder {
  proved require table.knows_everything()

  Finder { table, lengths: List.filled(position_count, unknown) }
}

// Returns the fastest win against the longest defence, or none if the position is drawn.
pub fn Finder.line(edit self, position: Position) -> Line? {
  winner = try @table.verdict(position).winner()
  var moves = List<Move>(), now = position
  while @choose(now, winner) is some(choice) {
    moves.push(choice.move)
    now = rules.after(now, choice.move)
  }

  Line { winner, length: @length(position, winner), moves }
}

// A move, and the length of the line that begins with it.
data Choice { move: Move, length: Int }

// The winner hurries, the loser holds out, and the first move wins a tie. Returns none if the game
// is over.
fn Finder.choose(edit self, position: Position, winner: Side) -> Choice? {
  is_winning = position.turn == winner
  var best: Choice? = none
  for move in rules.moves(position) {
    next = rules.after(position, move)
    if @table.verdict(next) != win_for(winner) { continue }

    length = @length(next, winner) + Int(is_winning)
    is_better = match best {
      none => true
      some(rival) => if is_winning { length < rival.length } else { length > rival.length }
    }

    if is_better { best = Choice { move, length } }
  }

  best
}

fn Finder.length(edit self, position: Position, winner: Side) -> Int {
  at = address_of(position)
  if @lengths[at] != unknown { return @lengths[at] }

  length = @choose(position, winner)?.length else 0
  @lengths[at] = u8(length)
  length
}
