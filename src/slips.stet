// Mistakes: how one is found, and how it's worded.
import ./board { Position }
import ./history { reached, turns_of }
import ./notation { move_text, one_of, position_text }
import ./oracle
import ./rules { Move, Verdict }
import ./search { is_right, keeps_verdict, searched }
import ./verdicts { Table }

// A move that made its mover's verdict worse. `number` counts that side's moves from 1, and
// `better` has the moves that would have kept the verdict.
pub data Slip {
  number: Int,
  position: Position,
  move: Move,
  before: Verdict,
  after: Verdict,
  better: List<Move>,
}

// The move did make its mover's verdict worse, and `better` has just the moves that wouldn't.
pub spec fn Slip.is_true(self) -> Bool {
  rules.is_legal(@position, @move)
    and @before == searched(@position)
    and @after == searched(rules.after(@position, @move))
    and @after.worth_to(@position.turn) < @before.worth_to(@position.turn)
    and every move: Move { @better.has(move) == keeps_verdict(@position, move) }
}

// These are the game's slips: one for each move that gave something away, in order, and no other.
pub spec fn are_slips_of(found: [Slip], start: Position, moves: [Move]) -> Bool {
  move = moves.last() else return found.is_empty()
  earlier = moves[..moves.size - 1]
  position = reached(start, earlier) else return false
  if keeps_verdict(position, move) { return are_slips_of(found, start, earlier) }

  found.last() is some(slip)
    and slip.is_true()
    and (slip.position, slip.move) == (position, move)
    and slip.number == turns_of(position.turn, start, moves.size)
    and are_slips_of(found[..found.size - 1], start, earlier)
}

pub proof fn one_more_slip(found: [Slip], start: Position, moves: [Move], slip: Slip) {
  require are_slips_of(found, start, moves), reached(start, moves) == slip.position
  require slip.is_true(), slip.number == turns_of(slip.position.turn, start, moves.size + 1)
  claim are_slips_of(found + [slip], start, moves + [slip.move])
}

// Returns none if the move gives nothing away.
pub fn Slip.of(table: Table, position: Position, move: Move, number: Int) -> Slip? {
  require rules.is_legal(position, move)
  proved require table.knows(position), table.knows_moves(position)
  claim if is_right(table) { (result is none) == keeps_verdict(position, move) }
  claim if is_right(table) and result is some(slip) {
    slip.is_true() and (slip.number, slip.position, slip.move) == (number, position, move)
  }

  claim never panics

  proof search.no_move_improves(position, move)
  proof if is_right(table) { oracle.best_moves_keep_the_verdict(table, position) }
  (before, after) = (table.verdict(position), table.verdict(rules.after(position, move)))
  if after.worth_to(position.turn) >= before.worth_to(position.turn) { return none }
  Slip { number, position, move, before, after, better: oracle.best_moves(table, position) }
}

pub table Harm    | words: Str {
  threw_away_win  | "threw away the win"
  could_have_lost | "could have lost the game"
  lost            | "lost the game"
}

// What the slip costs against an opponent who makes none.
pub fn Slip.harm(self) -> Harm {
  if @after is :draw { :threw_away_win } else { :lost }
}

pub fn Slip.description(self, harm: Harm) -> Text {
  missed = if @before == rules.win_for(@position.turn) { "won" } else { "drawn" }
  "Move {@number}, {move_text(@move)}, {harm.words}. {one_of(@better)} would have {missed}."
}

// Gives the options that replay the game from just before the slip.
pub fn Slip.how_to_retry(self) -> Text {
  "To try again: play --as {@position.turn.name} --from {position_text(@position)}"
}
