import random
import ./model { Model, random_position }
import ./notation { move_text, parse_position }
import ./solver

fn line_from(text: Str) -> Text? {
  var finder = Finder.new(solver.solve())
  line = try finder.line(parse_position(text))
  "{line.winner.name} in {line.length}: {line.moves.map(move => move_text(move)).join(" ")}"
}

test line_from {
  "GGGGG/..G../...../...../..F..:geese" => none
  "...../...../...../G.G../GFG.G:fox"   => "fox in 2: b1xd1 c2-c1 d1xb1"
  "...../...../..G../GF.G./G.G..:geese" => "geese in 2: c3-c2 b2-b1 d2-d1 b1-b2"
  "...../...../...../GFG../G.G.G:geese" => "geese in 0: "
  "F..../...../...../...../GGGGG:fox"   => "geese in 0: a5-a4"
}

// Counts up to the fewest moves in which the model can force a win. No ending here takes ten.
fn fewest_moves(position: Position, winner: Side) -> Int? {
  for moves in 0..10 {
    if Model.of(position).wins_within(winner, moves) { return moves }
  }

  none
}

test "on small endings, each move of a line is the first that a plain search finds best" {
  set_time_limit(120s)
  var finder = Finder.new(solver.solve()), rng = random.new(7), long_wins = List<Side>()
  for _ in 0..400 {
    var position = random_position(edit rng, 4 + rng.below(3), steps: 5)
    line = finder.line(position) else {
      expect Model.of(position).search() == :draw
      continue
    }

    if line.length > 2 { long_wins.push(line.winner) }
    var left = line.length
    expect fewest_moves(position, line.winner) == left
    for move in line.moves {
      left -= Int(position.turn == line.winner)
      moves = rules.moves(position)
      expect moves.first_where(
        each => fewest_moves(rules.after(position, each), line.winner) == left
      ) == move
      position = rules.after(position, move)
    }

    expect left == 0 and rules.outcome(position) == win_for(line.winner)
  }

  expect long_wins.has(:fox) and long_wins.has(:geese)
}

test "all over the table, a line is legal, and its length follows from those a move later" {
  set_time_limit(120s)
  var finder = Finder.new(solver.solve())
  for at in 0..position_count by 4999 {
    position = address.position_at(at)
    line = finder.line(position) else continue
    var now = position, winning_moves = 0
    for move in line.moves {
      winning_moves += Int(now.turn == line.winner)
      expect Model.of(now).successors().any(next => next.position() == rules.after(now, move))
      now = rules.after(now, move)
    }

    expect winning_moves == line.length and rules.outcome(now) == win_for(line.winner)
    if line.moves.is_empty() { continue }

    later = Model.of(position).successors().filter_map(next => finder.line(next.position()))
    lengths = later.filter(each => each.winner == line.winner).map(each => each.length)
    if position.turn == line.winner {
      expect lengths.min() == line.length - 1
    } else {
      expect lengths.max() == line.length
    }
  }
}
