import random
import ./model { Model, random_position }
import ./notation { parse_position, position_text }

fn successors(text: Str) -> List<Text> {
  next_positions(parse_position(text)).map(next => position_text(next))
}

test "a goose steps down a line, and never sideways or back" {
  expect successors("...../...../..G../.F.../GG..G:geese") == [
    "...../...../...../.FG../GG..G:fox",
    "...../...../...../.F.G./GG..G:fox",
  ]
  expect successors("F..../...../.G.../...../GG..G:geese") == ["F..../...../...../.G.../GG..G:fox"]
}

test "the fox eats the goose that it jumps, and can't jump two" {
  expect successors("....G/...../...../GG.../FGG..:fox") == [
    "....G/...../F..../.G.../.GG..:geese",
    "....G/...../..F../G..../.GG..:geese",
  ]
}

test "each way that a game can end" {
  expect outcome(board.opening) is none
  expect outcome(parse_position("GGG../...../...../...../..F..:geese")) == :fox_wins
  expect outcome(parse_position("...../...../G.G../GG.../FGG..:fox")) == :geese_win
  expect outcome(parse_position("...../...../G.G../GG.../FGG..:geese")) is none
  expect outcome(parse_position("F..../...../...../...../GGGGG:geese")) == :geese_win
  expect outcome(parse_position("F..../...../...../...../GGGG.:geese")) == :draw
  expect outcome(parse_position("F..../...../...../...../GGGG.:fox")) is none
  expect outcome(parse_position("...../...../...../G..../FGGG.:geese")) == :draw
}

test "the moves and the endings are the model's" (seed: u32) {
  var rng = random.new(seed)
  for geese in 0..=6 {
    position = random_position(edit rng, geese)
    plain = Model.of(position)
    found = moves(position).map(move => position_text(after(position, move)))
    expected = plain.successors().map(next => position_text(next.position()))
    expect found.sorted() == expected.sorted()
    expect outcome(position) == if expected.is_empty() { some(plain.search()) } else { none }
  }
}
