import random
import ./board { Side }
import ./model { random_position }
import ./record
import ./session
import ./solver

fn random_start(edit rng: random.Rng) -> Position {
  if rng.chance(0.3) { board.opening } else { random_position(edit rng, 3 + rng.below(4)) }
}

// Picks out the lines that tell of a mistake.
fn mistakes_in(text: Str) -> List<Text> {
  text.lines().filter(line => line.contains("would have")).map(line => "{line}")
}

test "the review of a recorded game has just the mistakes that play told of" {
  set_time_limit(120s)
  table = solver.solve()
  var finder = Finder.new(table), rng = random.new(8), mistakes_seen = 0
  for seed in 0..400 {
    person: Side = if seed % 2 == 0 { :fox } else { :geese }
    var (talk, text) = session.start(table, random_start(edit rng), person, u64(seed))
    while not talk.is_over {
      move = rng.choice(rules.moves(talk.game.position())) else panic("the game is over")
      text = talk.answer(table, if rng.chance(0.05) { "quit" } else { move_text(move) })
    }

    // A gloat in the last reply tells of its mistake ahead of the list.
    (_, farewell) = text.cut_text("Game over")
    told = mistakes_in(farewell else text)
    var parser = record.Parser.new()
    parser.add(record.text(talk.game.history))
    label = if person is :fox { "Fox" } else { "Geese" }
    expect mistakes_in(report(edit finder, parser.finish())) == told.map(line => "{label}: {line}")
    mistakes_seen += told.size
  }

  expect mistakes_seen > 20
}

test "the move that lost the game is the one after which its mover was always lost" {
  set_time_limit(120s)
  table = solver.solve()
  var finder = Finder.new(table), rng = random.new(9), losses = 0, escapes = 0
  for _ in 0..400 {
    var history = History.new(random_start(edit rng)), numbers = [0, 0], blamed = List<Text>()
    while rng.choice(rules.moves(history.position)) is some(move) and not rng.chance(0.03) {
      (mover, before) = (history.position.turn, table.verdict(history.position))
      numbers[Int(mover)] += 1
      history.play(move)
      after = table.verdict(history.position)
      if after == before { continue }

      blamed.clear()
      if after == win_for(mover.opponent) {
        label = if mover is :fox { "Fox" } else { "Geese" }
        blamed.push("{label}: Move {numbers[Int(mover)]}, {move_text(move)}, lost the game")
      }
    }

    text = report(edit finder, history)
    sentences = text.lines().map(line => "{line.cut('.').0}")
    expect sentences.filter(sentence => sentence.contains(", lost the game")) == blamed
    losses += blamed.size
    escapes += text.count("could have lost")
  }

  expect losses > 10 and escapes > 10
}
