import random
import ../test/forgery { forge }
import ../test/plain_audit { checked_verdict }
import ./solver
import ./verdicts { Table, packed_size }

fn audit_in_pieces(packed: [u8], piece_size: Int) -> Tally {
  var audit = Audit.new()
  for piece in packed.chunks(piece_size) { audit.add(piece) }
  audit.finish()
}

// The plain audit goes up the addresses, and all that a position leads to is below it. So the first
// flaw that it meets is the lowest verdict that was changed.
fn expect_flaw_at(packed: [u8], at: Address) {
  forged = Table.from_packed(packed) else panic("every address has a verdict")
  expect checked_verdict(forged, at) fails Flaw.wrong_verdict(at)
  expect audit_in_pieces(packed, 16_384) fails Flaw.wrong_verdict(at)
}

test "a sound table passes, however it's cut into pieces" {
  expect audit_in_pieces(solver.packed_verdicts(), each(61, 16_384, packed_size))
    == Tally { fox_wins: 2_648_203, geese_win: 2_436_032, draws: 4_418_315 }
}

test "a wrong verdict is found, for a finished game or one that goes on" {
  set_time_limit(120s)
  sound = solver.packed_verdicts()
  table = solver.solve()
  var places = [0, 137_211, position_count - 1].list()
  for size in 1..=max_geese {
    places.extend([flock_start(size, 0) - 1, flock_start(size, 0)])
  }

  for at in places {
    expect checked_verdict(table, at) == table.verdict_at(at)
    for is_next in [false, true] {
      var packed = copy sound
      forge(edit packed, at, is_next)
      expect_flaw_at(packed, at)
    }
  }
}

test "of several wrong verdicts, the lowest is named" (seed: u8) {
  set_time_limit(120s)
  var packed = solver.packed_verdicts(), rng = random.new(seed)

  // Most addresses have six geese, so the lower ones get more than their share.
  lowest = rng.below((position_count - 100) >> rng.below(6))
  for at in [lowest, lowest + 1 + rng.below(40), lowest + 50 + rng.below(50)] {
    forge(edit packed, at, rng.chance(0.5))
  }

  expect_flaw_at(packed, lowest)
}
