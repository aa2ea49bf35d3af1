// The plain version of src/audit.stet. It checks a position at a time, by the same functions that
// judge and play use.
import ../src/address { Address }
import ../src/audit { Flaw }
import ../src/board { Position }
import ../src/rules { Verdict }
import ../src/search
import ../src/verdicts { Table }

pub fn checked_verdict(table: Table, at: Address) -> Verdict {
  proved require table.knows_everything()
  claim if succeeds { search.follows_rules(table, address.position_at(at)) }

  position = address.position_at(at)
  if address.address_of(position) != at { fail Flaw.wrong_board(at) }
  verdict = table.verdict_at(at)
  if verdict != verdict_from_moves(table, position) { fail Flaw.wrong_verdict(at) }
  verdict
}

// If every address passes, then every verdict is the one that a search of every line would find.
pub proof fn passing_is_enough(table: Table) {
  require every at: Address { search.follows_rules(table, address.position_at(at)) }
  claim search.is_right(table)

  prove every position: Position { search.follows_rules(table, position) } by {
    address.board_comes_back(position)
  }

  prove every position: Position { table.says(position) == search.searched(position) } by {
    search.one_move_ahead_is_enough(table, position)
  }
}

fn verdict_from_moves(table: Table, position: Position) -> Verdict {
  proved require table.knows_everything()
  claim if result == table.says(position) { search.follows_rules(table, position) }

  results = rules.moves(position).map(move => table.verdict(rules.after(position, move)))
  best = results.max_by(verdict => verdict.worth_to(position.turn))
  best else rules.outcome(position) else panic("a game with no moves has an outcome")
}
