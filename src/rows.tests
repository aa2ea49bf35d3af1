fn pair_at(row: Row, point: Int) -> u64 { (row >> (2 * point)) & 0b11 }

test "a mirrored row gives each point the pair beyond the goose" (bits: u64, goose: Point) {
  row = bits & everywhere
  for fox in 0..point_count {
    landing = Point.of(2 * goose - fox) else continue
    expect pair_at(beyond(mirrored(row), goose), fox) == pair_at(row, landing)
  }
}
