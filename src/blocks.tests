import ./address { flock_at, flock_count }
import ./board { has }

test "the blocks list every flock, in the order of its rank" {
  for size in 0..=max_geese {
    var next: Block? = Block.first(size), rank = 0
    while next is some(block) {
      expect block.start() == rank
      for place in 0..block.count() {
        expect block.high | low_geese(block.low_size(), place) == flock_at(size, rank + place)
      }

      rank += block.count()
      next = block.next()
    }

    expect rank == flock_count(size)
  }
}

test "an addition links each flock that has the point free to the one with a goose there" {
  for low_size in 0..max_geese {
    for point in 0..low_point_count {
      places = List.filled_by(low_sets[low_size].count, place => place)
      expect additions(low_size, point).map(link => Int(link.before))
        == places.filter(place => not has(low_geese(low_size, place), point))
      for link in additions(low_size, point) {
        expect low_geese(low_size + 1, link.after) == low_geese(low_size, link.before) | only(point)
      }
    }
  }
}

test "the ring ends where a block does, and no advance leads to a row that it has lost" {
  expect flock_at(max_geese, ring_size) & low_points == 0b111
  expect flock_count(max_geese) <= 2 * ring_size

  // This allows for more moves than the board has lines, and for a batch that's stored ahead.
  var longest = 0
  for rank in 0..flock_count(max_geese) {
    geese = flock_at(max_geese, rank)
    for from in board.points_in(geese) {
      for to in max(from - 6, 0)..from {
        if has(geese, to) { continue }
        longest = max(longest, rank - rank_of(geese ^ only(from) ^ only(to)))
      }
    }
  }

  expect longest == 116_032 and longest + 4 * span < ring_size
}
