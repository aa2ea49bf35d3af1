import random
import ./model { Model, random_position }
import ./notation { position_text }
import ../test/plain_solver
import ./rules { Verdict }

test "verdicts agree with a plain exhaustive search on small endings" {
  set_time_limit(120s)
  table = solve()
  var rng = random.new(1), seen = Set<Verdict>()
  for geese in 0..=6 {
    for _ in 0..300 {
      position = random_position(edit rng, geese, steps: 4)
      verdict = table.verdict(position)
      name = position_text(position)
      expect (name, verdict) == (name, Model.of(position).search())
      if geese >= 4 { seen.add(verdict) }
    }
  }

  expect seen.size == 3
}

test "the opening is a draw, so either side can be played from it" {
  expect solve().verdict(board.opening) == :draw
}

test "every verdict is the plain solver's" {
  set_time_limit(120s)
  expect packed_verdicts() == plain_solver.solve().bytes[..verdicts.packed_size]
}
