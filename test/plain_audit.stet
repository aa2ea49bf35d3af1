// The plain version of src/audit.stet. It checks a position at a time, by the same functions that
// judge and play use.
import ../src/address { Address }
import ../src/audit { Flaw }
import ../src/board { Position }
import ../src/rules { Verdict }
import ../src/verdicts { Table }

pub fn checked_verdict(table: Table, at: Address) -> Verdict {
  proved require table.knows_everything()

  position = address.position_at(at)
  if address.address_of(position) != at { fail Flaw.wrong_board(at) }
  verdict = table.verdict_at(at)
  if verdict != verdict_from_moves(table, position) { fail Flaw.wrong_verdict(at) }
  verdict
}

fn verdict_from_moves(table: Table, position: Position) -> Verdict {
  proved require table.knows_everything()

  results = rules.moves(position).map(move => table.verdict(rules.after(position, move)))
  best = results.max_by(verdict => verdict.worth_to(position.turn))
  best else rules.outcome(position) else panic("a game with no moves has an outcome")
}
