// The report on a whole game.
import ./board { Position }
import ./history { History }
import ./lines { Finder, Line }
import ./notation { move_text, position_text, verdict_text }
import ./rules { win_for }
import ./slips { Slip }
import ./verdicts { Table }

pub fn report(edit finder: Finder, history: History) -> Text {
  found = find_slips(finder.table, history)
  var text = "Start: {summary(finder.table, history.start)}\n"
  if found.is_empty() { text.add("No mistakes.\n") }
  for index, slip in found {
    text.add("{capitalized(slip.position.turn.name)}: {slip.description(harm(found, index))}\n")
    text.add(explanation(edit finder, slip))
  }

  text.add("End: {summary(finder.table, history.position)}\n")
  if finder.line(history.position) is some(line) and not line.moves.is_empty() {
    text.add("  {win_text(line)}\n")
  }

  text
}

// Lists both sides' slips, in order.
fn find_slips(table: Table, history: History) -> List<Slip> {
  proved require table.knows_everything()

  var found = List<Slip>(), position = history.start
  for index, move in history.moves {
    if Slip.of(table, position, move, index / 2 + 1) is some(slip) { found.push(slip) }
    position = rules.after(position, move)
  }

  found
}

// A side that's lost can't slip, so any slip after a losing move is its opponent letting it off.
fn harm(found: [Slip], index: Size) -> slips.Harm {
  require index < found.size

  at_the_time = found[index].harm()
  if at_the_time is :lost and index < found.size - 1 { :could_have_lost } else { at_the_time }
}

// A slip makes its mover's verdict worse, so a win before it is theirs, and one after it isn't.
fn explanation(edit finder: Finder, slip: Slip) -> Text {
  var text = ""
  if finder.line(slip.position) is some(line) { text.add("  Missed a win {line_text(line)}\n") }
  if finder.line(rules.after(slip.position, slip.move)) is some(line) {
    text.add("  {win_text(line)}\n")
  }

  text + "  {slip.how_to_retry()}\n"
}

fn summary(table: Table, position: Position) -> Text {
  proved require table.knows(position)

  "{position_text(position)}, {notation.standing(position, table.verdict(position))}."
}

fn win_text(line: Line) -> Text {
  "{capitalized(verdict_text(win_for(line.winner)))} {line_text(line)}"
}

fn line_text(line: Line) -> Text {
  if line.moves.is_empty() { return "at once." }
  "in {line.length}: {line.moves.map(move => move_text(move)).join(" ")}"
}

fn capitalized(words: Str) -> Text { words[..1].upper_ascii() + words[1..] }
