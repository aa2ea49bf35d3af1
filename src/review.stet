// The report on a whole game.
part proofs/review

import ./board { Position }
import ./game { Game }
import ./history { History, each_move_is_legal, reached, turns_of }
import ./lines { Finder, Line }
import ./notation { move_text, position_text, verdict_text }
import ./rules { Move, win_for }
import ./search { is_lost_for, is_right }
import ./slips { Slip, are_slips_of }
import ./verdicts { Table }

pub fn report(edit finder: Finder, history: History) -> Text {
  claim before Slip.description(slip, told) {
    if is_right(old finder.table) and told is :lost {
      is_lost_ever_after(slip, history.start, history.moves)
    }
  }

  found = find_slips(finder.table, history)
  proof if is_right(finder.table) { the_last_slip_decides(found, history.start, history.moves) }
  var text = "Start: {summary(finder.table, history.start)}\n"
  if found.is_empty() { text.add("No mistakes.\n") }
  for index, slip in found {
    text.add("{capitalized(slip.position.turn.name)}: {slip.description(harm(found, index))}\n")
    text.add(explanation(edit finder, slip))
  }

  text.add("End: {summary(finder.table, history.position)}\n")
  if finder.line(history.position) is some(line) and not line.moves.is_empty() {
    text.add("  {win_text(line)}\n")
  }

  text
}

// The slip's mover is lost in every position of the game from that move on.
pub spec fn is_lost_ever_after(slip: Slip, start: Position, moves: [Move]) -> Bool {
  mover = slip.position.turn
  every played in 0..=moves.size {
    if turns_of(mover, start, played) >= slip.number {
      reached(start, moves[..played]) is some(position) and is_lost_for(position, mover)
    }
  }
}

// A game's review finds the slips that were noted as it was played, and none by the oracle.
pub proof fn review_agrees_with_play(table: Table, game: Game) {
  require is_right(table), table.knows_everything(), game.is_informed

  spec found = find_slips(table, game.history)
  claim are_alike(found, game.slips)
  claim every slip in found { slip.position.turn == game.person }

  a_game_has_one_list(found, game.slips, game.history.start, game.history.moves)
}

pub spec fn are_alike(a: [Slip], b: [Slip]) -> Bool {
  a.size == b.size and every i in 0..a.size {
    (a[i].number, a[i].position, a[i].move) == (b[i].number, b[i].position, b[i].move)
  }
}

// Lists both sides' slips, in order.
fn find_slips(table: Table, history: History) -> List<Slip> {
  proved require table.knows_everything()
  claim if is_right(table) { are_slips_of(result, history.start, history.moves) }
  claim never panics

  var found = List<Slip>(), position = history.start
  for index, move in history.moves {
    invariant reached(history.start, history.moves[..index]) == position
    invariant if is_right(table) { are_slips_of(found, history.start, history.moves[..index]) }

    proof each_move_is_legal(history.start, history.moves, index)
    if Slip.of(table, position, move, index / 2 + 1) is some(slip) { found.push(slip) }
    position = rules.after(position, move)
  }

  found
}

// A side that's lost can't slip, so any slip after a losing move is its opponent letting it off.
fn harm(found: [Slip], index: Size) -> slips.Harm {
  require index < found.size

  // At most one move lost the game.
  claim (result is :lost) == (index == found.size - 1 and found[index].after != :draw)

  at_the_time = found[index].harm()
  if at_the_time is :lost and index < found.size - 1 { :could_have_lost } else { at_the_time }
}

// A slip makes its mover's verdict worse, so a win before it is theirs, and one after it isn't.
fn explanation(edit finder: Finder, slip: Slip) -> Text {
  var text = ""
  if finder.line(slip.position) is some(line) { text.add("  Missed a win {line_text(line)}\n") }
  if finder.line(rules.after(slip.position, slip.move)) is some(line) {
    text.add("  {win_text(line)}\n")
  }

  text + "  {slip.how_to_retry()}\n"
}

fn summary(table: Table, position: Position) -> Text {
  proved require table.knows(position)

  "{position_text(position)}, {notation.standing(position, table.verdict(position))}."
}

fn win_text(line: Line) -> Text {
  "{capitalized(verdict_text(win_for(line.winner)))} {line_text(line)}"
}

fn line_text(line: Line) -> Text {
  if line.moves.is_empty() { return "at once." }

  // Only the geese can win without another move, since the fox has to eat.
  if line.length == 0 { return "at once, whatever the fox plays." }
  "in {line.length}: {line.moves.map(move => move_text(move)).join(" ")}"
}

fn capitalized(words: Str) -> Text { words[..1].upper_ascii() + words[1..] }
