import random
import ./model { random_position }
import ./notation { parse_position }
import ./rules

test "the first and the last address" {
  expect position_count == 9_502_550
  expect position_at(0) == parse_position("...../...../...../...../F....:geese")
  expect position_at(9_502_549) == parse_position("GGGGG/...FG/...../...../.....:fox")
}

// This finds the flocks by trying every set of points, so it doesn't rely on the binomials.
test "the flocks of each size are ranked in order, with no gaps" {
  var seen = [0; 7]
  for bits in 0..1 << 25 {
    geese = Flock.of(u32(bits)) else continue
    size = geese.count_ones()
    expect rank_of(geese) == seen[size] and flock_at(size, seen[size]) == geese
    seen[size] += 1
  }

  for size in 0..=6 { expect seen[size] == flock_count(size) }
}

test "a board's address gives the same board back" (seed: u32) {
  var rng = random.new(seed)
  for geese in 0..=6 {
    position = random_position(edit rng, geese)
    expect position_at(address_of(position)) == position
  }
}

test "every move leads to a lower row" (address: Address) {
  position = position_at(address)
  for move in rules.moves(position) {
    expect address_of(rules.after(position, move)) < row_start(position.geese, position.turn)
  }
}
