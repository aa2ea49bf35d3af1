import ./board
import ./model { random_position }
import ./notation { parse_position }
import ./solver

const gloat_mark = "You cannot escape."

// Plays these lines, and returns what's said in answer to the last of them, without the board.
fn last_answer(from: Str, person: Side, lines: [Str]) -> List<Text> {
  table = solver.solve()
  var (session, text) = start(table, parse_position(from), person, 1)
  for line in lines { text = session.answer(table, line) }
  text.lines()
    .filter(line => not line.is_empty() and not line.starts_with(" "))
    .map(line => "{line}")
}

test "it gloats as soon as the game is lost, blames the right move, and then wins" {
  set_time_limit(120s)
  table = solver.solve()
  var rng = random.new(6), gloated_at = List<Side>()
  for seed in 0..600 {
    person: Side = if seed % 2 == 0 { :fox } else { :geese }
    loss: Verdict = if seed % 2 == 0 { :geese_win } else { :fox_wins }
    position = if seed % 3 == 0 {
      board.opening
    } else {
      random_position(edit rng, 3 + rng.below(4))
    }

    var (session, text) = start(table, position, person, u64(seed))
    var is_lost = table.verdict(position) == loss, number = 0
    expect text.contains(gloat_mark) == is_lost
    expect text.contains("You were lost before you made a move.") == is_lost

    while not session.is_over {
      move = rng.choice(rules.moves(session.game.position)) else panic("the game is over")
      loses = not is_lost and table.verdict(rules.after(session.game.position, move)) == loss
      number += 1
      text = session.answer(table, move_text(move))
      is_lost = is_lost or loses
      expect text.contains(gloat_mark) == loses
      expect text.contains("Oracle:") == is_lost
      if loses {
        expect text.contains("Move {number}, {move_text(move)}, lost the game.")
        gloated_at.push(person)
      }
    }

    expect (rules.outcome(session.game.position) == loss) == is_lost
    expect text.contains("Game over: {notation.verdict_text(loss)}.") == is_lost
  }

  expect gloated_at.count(side => side is :fox) > 20
    and gloated_at.count(side => side is :geese) > 20
}

test "the person can win, and can draw" {
  expect last_answer("...../G..../..G../GG.../FGG..:geese", :geese, ["a4-a3"])
    == ["Game over: the geese win. The fox is trapped.", "You made no mistakes."]
  expect last_answer("F..../...../...../G..../.GGG.:geese", :geese, ["a2-a1"])[1..]
    == ["Game over: a draw. 4 geese have gone as far as they can.", "You made no mistakes."]
}

test "a win that's thrown away is only pointed out afterwards" {
  from = "....G/..GG./...GG/.F..G/.....:geese"
  expect not last_answer(from, :geese, ["e2-e1"]).any(line => line.contains("threw away"))
  expect last_answer(from, :geese, ["e2-e1", "quit"]) == [
    "You left the game.",
    "Move 1, e2-e1, threw away the win. c4-c3 would have won.",
    "To try again: play --as geese --from {from}",
  ]
}

test "a line that isn't a legal move changes nothing" {
  table = solver.solve()
  var (session, _) = start(table, parse_position("...../...../..G../.F.../GG..G:geese"), :geese, 1)
  before = session.game.position
  expect session.answer(table, "") == ""
  expect session.answer(table, " Moves") == "You can play c3-c2 or c3-d2.\n"
  expect session.answer(table, "help") == "{help}\n"
  for illegal in ["c3-b2", "c3-c4", "c3-c1", "b2-b3", "d3-d2"] {
    expect session.answer(table, illegal) == "That isn't legal. You can play c3-c2 or c3-d2.\n"
  }

  expect session.answer(table, [0xff, 0xfe, 0, 27]).starts_with("Type a move")
  expect session.game.position == before and session.prompt() == "Move 1> " and not session.is_over
}
