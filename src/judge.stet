// The report on one position.
import ./address
import ./board { Position }
import ./notation { move_text, position_text, verdict_text }
import ./rules
import ./verdicts { Table }

// Lists the positions whose verdicts the report needs.
pub fn needs(position: Position) -> List<Position> {
  claim every table: Table {
    if table.knows_all(result) { can_report(table, position) }
  }

  rules.next_positions(position) + [position]
}

pub spec fn can_report(table: Table, position: Position) -> Bool {
  table.knows(position) and table.knows_moves(position)
}

// Gives the position's verdict, and then each legal move's, with the best moves first.
pub fn report(table: Table, position: Position) -> Text {
  proved require can_report(table, position)
  claim never panics

  var text = notation.drawing(position)
  text.add("\nposition  {position_text(position)}\n")
  text.add("address   {address.address_of(position)}\n")
  text.add("verdict   {notation.standing(position, table.verdict(position))}\n")

  judged = rules.moves(position).map(move => (move, table.verdict(rules.after(position, move))))
  if not judged.is_empty() { text.add("\nMoves for the {position.turn.name}:\n") }
  for (move, verdict) in judged.sorted_by(((_, verdict)) => -verdict.worth_to(position.turn)) {
    text.add("  {move_text(move)}  {verdict_text(verdict)}\n")
  }

  text
}
