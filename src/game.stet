// One game between a person and the oracle, with a record of what the person has thrown away.
import random
import ./board { Position, Side }
import ./history { History, turns_of }
import ./oracle
import ./rules { Move }
import ./search { is_lost_for, is_right, keeps_verdict, searched }
import ./slips { Slip, are_slips_of }
import ./verdicts { Table }

pub type Game {
  pub readonly history: History,
  pub readonly person: Side,
  // The history has both sides' moves, and this counts only the person's.
  pub readonly moves_made: Int = 0,
  pub readonly slips: List<Slip> = [],
  // Every table that it has been given was right.
  pub readonly is_informed: ProofOnly<Bool> = proof_only(true),
}
  // Each slip tells the truth, and the verdict hasn't changed since the last one.
  claim if @is_informed {
    every slip in @slips { slip.is_true() and slip.position.turn == @person }
  }
  claim if @is_informed {
    searched(@position())
      == if @slips.last() is some(slip) { slip.after } else { searched(@history.start) }
  }

  // It counts the person's moves rightly, and nobody made a slip but those that it lists.
  claim @moves_made == turns_of(@person, @history.start, @history.moves.size)
  claim if @is_informed { are_slips_of(@slips, @history.start, @history.moves) }

  // Every move brings the end nearer.
  claim 0 <= @moves_made <= rules.countdown(@history.start) - rules.countdown(@position())

  // A game that's lost stays lost, whoever moves.
  claim every method {
    if @is_informed and is_lost_for(old @position(), @person) { is_lost_for(@position(), @person) }
  }

  claim every method {
    @person == old @person and @history.start == old @history.start
  }

pub fn Game.new(position: Position, person: Side) -> Game {
  claim result.position() == position
    and result.history.start == position
    and result.person == person
  claim result.is_informed and result.slips.is_empty() and result.moves_made == 0

  Game { history: History.new(position), person }
}

pub fn Game.position(self) -> Position { @history.position }

pub fn Game.is_lost(self, table: Table) -> Bool {
  proved require table.knows(@position())
  claim if is_right(table) { result == is_lost_for(@position(), @person) }

  table.verdict(@position()) == rules.win_for(@person.opponent)
}

pub fn Game.play_person(edit self, table: Table, move: Move) {
  require @position().turn == @person, rules.is_legal(@position(), move)
  proved require table.knows(@position()), table.knows_moves(@position())
  claim @position() == rules.after(old @position(), move) and @moves_made == old @moves_made + 1
  claim @is_informed == (old @is_informed and is_right(table))

  // The move is recorded exactly when it gives something away.
  claim if is_right(table) {
    if keeps_verdict(old @position(), move) {
      @slips == old @slips
    } else {
      @slips.last() is some(slip)
        and @slips == old @slips + [slip]
        and (slip.number, slip.position, slip.move) == (@moves_made, old @position(), move)
    }
  }

  claim never panics

  @is_informed = proof_only(@is_informed and is_right(table))

  if Slip.of(table, @position(), move, @moves_made + 1) is some(slip) {
    proof if @is_informed {
      slips.one_more_slip(@slips, @history.start, @history.moves, slip)
    }

    @slips.push(slip)
  }

  @moves_made += 1
  @history.play(move)
}

// Returns none if it isn't the oracle's turn, or the game is over.
pub fn Game.play_oracle(edit self, table: Table, edit rng: random.Rng) -> Move? {
  proved require @position().turn == @person or oracle.can_choose(table, @position())
  claim (result is none) == (old @position().turn == @person or not rules.can_move(old @position()))
  claim if result is some(move) {
    rules.is_legal(old @position(), move) and @position() == rules.after(old @position(), move)
  } else {
    @position() == old @position()
  }

  claim @slips == old @slips and @moves_made == old @moves_made
  claim @is_informed == (old @is_informed and is_right(table))

  // The oracle never gives anything away.
  claim if is_right(table) { searched(@position()) == searched(old @position()) }
  claim never panics

  @is_informed = proof_only(@is_informed and is_right(table))
  if @position().turn == @person { return none }

  // It chooses one of the best moves, and those keep the verdict.
  proof if is_right(table) { oracle.best_moves_keep_the_verdict(table, @position()) }
  move = try oracle.choose(table, @position(), edit rng)
  @history.play(move)
  move
}
