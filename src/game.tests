import ./model { Model, random_position }
import ./notation { move_text, parse_position }
import ./rules { Verdict }
import ./solver

test "a slip is recorded with the moves that would have done better" {
  table = solver.solve()
  var game = Game.new(parse_position("...../...../..G../.F.../GG..G:geese"), :geese)
  expect not game.is_lost(table)
  game.play_person(table, Move { from: 12, to: 7 })
  expect game.is_lost(table) and game.slips.size == 1

  slip = game.slips[0]
  expect (slip.number, slip.before, slip.after) == (1, Verdict.draw, Verdict.fox_wins)
  expect slip.better.map(move => move_text(move)) == ["c3-d2"]
}

test "the slips are the moves at which a plain search changes its mind" {
  set_time_limit(120s)
  table = solver.solve()
  var rng = random.new(5), slips_seen = 0
  for _ in 0..300 {
    person: Side = if rng.chance(0.5) { :fox } else { :geese }
    var game = Game.new(random_position(edit rng, 4 + rng.below(3), steps: 4), person)
    var expected = List<Int>()
    _ = game.play_oracle(table, edit rng)
    while rng.choice(rules.moves(game.position())) is some(move) {
      before = Model.of(game.position()).search()
      game.play_person(table, move)
      after = Model.of(game.position()).search()
      if after != before { expected.push(game.moves_made) }
      expect game.is_lost(table) == (after != :draw and after != rules.win_for(person))
      _ = game.play_oracle(table, edit rng)
      expect Model.of(game.position()).search() == after
    }

    expect game.slips.map(slip => slip.number) == expected
    slips_seen += expected.size
  }

  expect slips_seen > 20
}
