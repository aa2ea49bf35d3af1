// One game between a person and the oracle, with a record of what the person has thrown away.
import random
import ./board { Position, Side }
import ./oracle
import ./rules { Move, Verdict }
import ./verdicts { Table }

// A move that made the person's verdict worse. `number` counts their own moves from 1, and `better`
// has the moves that would have kept the verdict.
pub data Slip {
  number: Int,
  position: Position,
  move: Move,
  before: Verdict,
  after: Verdict,
  better: List<Move>,
}

pub type Game {
  pub readonly position: Position,
  pub readonly person: Side,
  pub readonly moves_made: Int = 0,
  pub readonly slips: List<Slip> = [],
}

pub fn Game.new(position: Position, person: Side) -> Game { Game { position, person } }

pub fn Game.is_lost(self, table: Table) -> Bool {
  proved require table.knows(@position)

  table.verdict(@position) == rules.win_for(@person.opponent)
}

pub fn Game.play_person(edit self, table: Table, move: Move) {
  require @position.turn == @person, rules.is_legal(@position, move)
  proved require table.knows(@position), table.knows_moves(@position)
  claim @position == rules.after(old @position, move) and @person == old @person

  position = @position
  @position = rules.after(position, move)
  @moves_made += 1
  (before, after) = (table.verdict(position), table.verdict(@position))
  if after.worth_to(@person) < before.worth_to(@person) {
    better = oracle.best_moves(table, position)
    @slips.push(Slip { number: @moves_made, position, move, before, after, better })
  }
}

// Returns none if it isn't the oracle's turn, or the game is over.
pub fn Game.play_oracle(edit self, table: Table, edit rng: random.Rng) -> Move? {
  proved require @position.turn == @person or oracle.can_choose(table, @position)

  if @position.turn == @person { return none }
  move = try oracle.choose(table, @position, edit rng)
  @position = rules.after(@position, move)
  move
}
