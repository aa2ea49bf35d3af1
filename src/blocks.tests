import ./address { flock_at, flock_count }

test "the blocks list every flock, in the order of its rank" {
  for size in 0..=max_geese {
    var next: Block? = Block.first(size), rank = 0
    while next is some(block) {
      expect block.start() == rank
      for place in 0..block.count() {
        expect block.high | low_geese(block.low_size(), place) == flock_at(size, rank + place)
      }

      rank += block.count()
      next = block.next()
    }

    expect rank == flock_count(size)
  }
}

test "an addition links each flock that has the point free to the one with a goose there" {
  for low_size in 0..max_geese {
    for point in 0..low_point_count {
      places = List.filled_by(low_sets[low_size].count, place => place)
      expect additions(low_size, point).map(link => Int(link.before))
        == places.filter(place => not has(low_geese(low_size, place), point))
      for link in additions(low_size, point) {
        expect low_geese(low_size + 1, link.after) == low_geese(low_size, link.before) | only(point)
      }
    }
  }
}
