import ./board
import ./lines { Finder }
import ./model { random_position }
import ./notation { parse_position }
import ./solver

const gloat_mark = "You cannot escape."

// Plays these lines, and returns what's said in answer to the last of them, without the board.
fn last_answer(from: Str, person: Side, lines: [Str]) -> List<Text> {
  table = solver.solve()
  var (session, text) = start(table, parse_position(from), person, 1)
  for line in lines { text = session.answer(table, line) }
  text.lines()
    .filter(line => not line.is_empty() and not line.starts_with(" "))
    .map(line => "{line}")
}

test "it gloats as soon as the game is lost, blames the right move, and then wins" {
  set_time_limit(120s)
  table = solver.solve()
  var rng = random.new(6), gloated_at = List<Side>()
  for seed in 0..600 {
    person: Side = if seed % 2 == 0 { :fox } else { :geese }
    loss: Verdict = if seed % 2 == 0 { :geese_win } else { :fox_wins }
    position = if seed % 3 == 0 {
      board.opening
    } else {
      random_position(edit rng, 3 + rng.below(4))
    }

    var (session, text) = start(table, position, person, u64(seed))
    var is_lost = table.verdict(position) == loss, number = 0
    expect text.contains(gloat_mark) == is_lost
    expect text.contains("You were lost before you made a move.") == is_lost

    while not session.is_over {
      move = rng.choice(rules.moves(session.game.position())) else panic("the game is over")
      loses = not is_lost and table.verdict(rules.after(session.game.position(), move)) == loss
      number += 1
      text = session.answer(table, move_text(move))
      is_lost = is_lost or loses
      expect text.contains(gloat_mark) == loses
      expect text.contains("Oracle:") == is_lost
      if loses {
        expect text.contains("Move {number}, {move_text(move)}, lost the game.")
        gloated_at.push(person)
      }
    }

    expect (rules.outcome(session.game.position()) == loss) == is_lost
    expect text.contains("Game over: {notation.verdict_text(loss)}.") == is_lost
  }

  expect gloated_at.count(side => side is :fox) > 20
    and gloated_at.count(side => side is :geese) > 20
}

test "the person can win, and can draw" {
  expect last_answer("...../G..../..G../GG.../FGG..:geese", :geese, ["a4-a3"])
    == ["Game over: the geese win. The fox is trapped.", "You made no mistakes."]
  expect last_answer("F..../...../...../G..../.GGG.:geese", :geese, ["a2-a1"])[1..]
    == ["Game over: a draw. 4 geese have gone as far as they can.", "You made no mistakes."]
}

test "a win that's thrown away is only pointed out afterwards" {
  from = "....G/..GG./...GG/.F..G/.....:geese"
  expect not last_answer(from, :geese, ["e2-e1"]).any(line => line.contains("threw away"))
  expect last_answer(from, :geese, ["e2-e1", "quit"]) == [
    "You left the game.",
    "Move 1, e2-e1, threw away the win. c4-c3 would have won.",
    "To try again: play --as geese --from {from}",
  ]
}

test "a line that isn't a legal move changes nothing" {
  table = solver.solve()
  var (session, _) = start(table, parse_position("...../...../..G../.F.../GG..G:geese"), :geese, 1)
  before = session.game.position()
  expect session.answer(table, "") == ""
  expect session.answer(table, " Moves") == "You can play c3-c2 or c3-d2.\n"
  expect session.answer(table, "help") == "{help}\n"
  for illegal in ["c3-b2", "c3-c4", "c3-c1", "b2-b3", "d3-d2"] {
    expect session.answer(table, illegal) == "That isn't legal. You can play c3-c2 or c3-d2.\n"
  }

  expect session.answer(table, [0xff, 0xfe, 0, 27]).starts_with("Type a move")
  expect session.game.position() == before
    and session.prompt() == "Move 1> "
    and not session.is_over
}

const called_mark = "Game over: a draw. The move limit has been reached.\n"

test "a limit changes nothing until it's reached, and then draws a game that isn't lost or over" {
  set_time_limit(120s)
  table = solver.solve()
  var rng = random.new(10), called = 0, played_on = 0, ended_at_limit = 0
  for seed in 0..1000 {
    person: Side = if seed % 2 == 0 { :fox } else { :geese }
    loss = rules.win_for(person.opponent)
    (position, limit) = (random_position(edit rng, 3 + rng.below(4)), 1 + rng.below(8))
    var (limited, text) = start(table, position, person, u64(seed), limit)
    var (plain, plain_text) = start(table, position, person, u64(seed))
    var has_gloated = text.contains(gloat_mark), number = 0
    expect text == plain_text and limited.is_over == plain.is_over

    while not limited.is_over {
      move = rng.choice(rules.moves(plain.game.position())) else panic("the game is over")
      number += 1
      text = limited.answer(table, move_text(move))
      plain_text = plain.answer(table, move_text(move))
      has_gloated = has_gloated or text.contains(gloat_mark)
      if number == limit and not plain.is_over and table.verdict(plain.game.position()) != loss {
        mistakes = plain.leave().replace("You left the game.\n", "")
        expect text == plain_text + called_mark + mistakes and limited.is_over
        called += 1
      } else {
        expect text == plain_text and limited.is_over == plain.is_over
        ended_at_limit += Int(number == limit and plain.is_over)
      }
    }

    expect has_gloated == (rules.outcome(limited.game.position()) == loss)
    played_on += Int(number > limit)
  }

  expect called > 20 and played_on > 20 and ended_at_limit > 20
}

test "a win in N can be won within a limit of N, even if it comes with the oracle's reply" {
  set_time_limit(120s)
  table = solver.solve()
  var finder = Finder.new(table), rng = random.new(11), won_on_reply = 0
  for seed in 0..300 {
    position = random_position(edit rng, 4 + rng.below(3), steps: 8)
    person = position.turn
    win = finder.line(position) else continue
    if win.winner != person or win.length == 0 { continue }

    var (session, text) = start(table, position, person, u64(seed), win.length)
    while not session.is_over {
      line = finder.line(session.game.position()) else panic("the win is kept")
      text = session.answer(table, move_text(line.moves[0]))
    }

    expect text.contains("Game over: {notation.verdict_text(rules.win_for(person))}.")
    won_on_reply += Int(session.game.position().turn == person)
  }

  expect won_on_reply > 10
}
