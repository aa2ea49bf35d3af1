// Checks a whole table against the rules, a position at a time, without using the solver.
//
// If each finished game has its outcome, and each other position has the verdict of its best move,
// then every verdict is exact, since no game goes on for ever.
import parallel
import ./address { Address, position_count }
import ./board { Position }
import ./rules { Verdict }
import ./verdicts { Table }

const parts = 256

pub data Tally { fox_wins: Int = 0, geese_win: Int = 0, draws: Int = 0 }

pub type Flaw = wrong_board(Address) | wrong_verdict(Address)

// Counts the verdicts, or fails with the first flaw.
pub fn audit(table: Table) -> Tally {
  parallel.fold(
    position_count,
    parts,
    Tally {},
    (edit tally, at) => {
      match checked_verdict(table, at) {
        :fox_wins => tally.fox_wins += 1
        :geese_win => tally.geese_win += 1
        :draw => tally.draws += 1
      }
    },
    (edit tally, take part) => {
      tally.fox_wins += part.fox_wins
      tally.geese_win += part.geese_win
      tally.draws += part.draws
    },
  )
}

fn checked_verdict(table: Table, at: Address) -> Verdict {
  position = address.position_at(at)
  if address.address_of(position) != at { fail Flaw.wrong_board(at) }
  verdict = table.verdict_at(at)
  if verdict != verdict_from_moves(table, position) { fail Flaw.wrong_verdict(at) }
  verdict
}

fn verdict_from_moves(table: Table, position: Position) -> Verdict {
  results = rules.moves(position).map(move => table.verdict(rules.after(position, move)))
  best = results.max_by(verdict => verdict.worth_to(position.turn))
  best else rules.outcome(position) else panic("a game with no moves has an outcome")
}
