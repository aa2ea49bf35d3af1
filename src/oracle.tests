import ./address
import ./board
import ./model { Model, random_position }
import ./notation { move_text, parse_position, position_text }
import ./solver

// Tries every move of the oracle's opponent, by the model's rules, to the end of the game.
fn wins_every_line(table: Table, position: Position, edit rng: random.Rng) -> Bool {
  var seen = Set<Position>(), waiting = List.filled(1, position)
  while waiting.pop() is some(now) {
    var next = Model.of(now).successors().map(model => model.position())
    if next.is_empty() {
      if Model.of(now).search() != rules.win_for(position.turn) { return false }
    } else if now.turn == position.turn {
      move = choose(table, now, edit rng) else return false
      if not next.has(rules.after(now, move)) { return false }
      next = [rules.after(now, move)]
    }

    for successor in next {
      if not seen.has(successor) { waiting.push(successor) }
      seen.add(successor)
    }
  }

  true
}

test "from a won position, it wins whatever its opponent tries" {
  set_time_limit(120s)
  table = solver.solve()
  var rng = random.new(2), winners = List<board.Side>()
  while winners.size < 60 {
    position = random_position(edit rng, 4 + rng.below(3))
    if table.verdict(position) != rules.win_for(position.turn) { continue }
    expect wins_every_line(table, position, edit rng)
    winners.push(position.turn)
  }

  expect winners.has(:fox) and winners.has(:geese)
}

test "it ends the game when it can win at once" {
  table = solver.solve()
  var rng = random.new(3)
  for (text, expected) in [
    ("GGG../...../..G../..F../.....:fox", "c2xc4"),
    ("...../G..../..G../GG.../FGG..:geese", "a4-a3"),
  ] {
    expect choose(table, parse_position(text), edit rng).map(move => move_text(move)) == expected
  }
}

test "it draws against itself from the opening" {
  table = solver.solve()
  var rng = random.new(4)
  for _ in 0..20 {
    var position = board.opening
    while choose(table, position, edit rng) is some(move) { position = rules.after(position, move) }
    expect rules.outcome(position) == :draw
  }
}

test "it leaves 10 mistakes among 11 replies, rather than 9 among 10" {
  table = solver.solve()
  position = parse_position("...../.G.G./G..../..GG./F....:fox")
  var rng = random.new(5)
  for _ in 0..20 {
    expect choose(table, position, edit rng).map(move => move_text(move)) == "a1-b1"
  }
}

// Says whether NOTES.md has the oracle prefer moving to `a` over moving to `b`.
fn is_preferred(table: Table, a: Model, b: Model) -> Bool {
  side = a.turn.opponent
  (a_worth, b_worth) =
    (table.verdict(a.position()).worth_to(side), table.verdict(b.position()).worth_to(side))
  if a_worth != b_worth { return a_worth > b_worth }

  (a_replies, b_replies) = (a.successors().size, b.successors().size)
  if a_worth > 0 {
    return (a_replies > 0, a.geese.size, a_replies) < (b_replies > 0, b.geese.size, b_replies)
  }

  mistakes(table, a) * max(b_replies, 1) > mistakes(table, b) * max(a_replies, 1)
}

fn mistakes(table: Table, model: Model) -> Int {
  verdict = table.verdict(model.position())
  model.successors().count(reply => table.verdict(reply.position()) != verdict)
}

test "no move is preferred to the one that it chooses" {
  set_time_limit(120s)
  table = solver.solve()
  var rng = random.new(6), badly_played = List<Text>()

  // The stride is a prime, so it comes to each of a row's places.
  for at in 0..address.position_count by 29 {
    position = address.position_at(at)
    move = choose(table, position, edit rng) else continue
    chosen = Model.of(rules.after(position, move))
    if Model.of(position).successors().any(other => is_preferred(table, other, chosen)) {
      badly_played.push(position_text(position))
    }
  }

  expect badly_played == []
}
