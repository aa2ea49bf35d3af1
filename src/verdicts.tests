import ./solver

test "a piece is complete if each of its addresses has a verdict" (piece: List<u8>, is_last: Bool) {
  at = if is_last { packed_size - piece.size } else { 0 }
  var expected = true
  for slot in 0..4 * piece.size {
    has_verdict = (piece[slot / 4] >> (2 * (slot % 4))) & 0b11 != 0
    if has_verdict != (4 * at + slot < position_count) { expected = false }
  }

  expect is_complete(piece, at) == expected
}

test "a gap is found wherever it is in a long piece" {
  var piece = List.filled(300, u8(0b01_10_11_01))
  expect is_complete(piece, 0)
  for slot in 0..4 * piece.size {
    piece[slot / 4] &= ~(u8(0b11) << (2 * (slot % 4)))
    expect not is_complete(piece, 0)
    piece[slot / 4] = 0b01_10_11_01
  }
}

test "an excerpt has the whole table's verdicts" (wanted: List<Address>, extra_size: u16) {
  packed = solver.packed_verdicts()
  table = Table.whole(packed)
  piece_size = 1000 + Int(extra_size)

  // Two addresses are on either side of a cut, and one comes twice.
  addresses = wanted + [4 * piece_size, 4 * piece_size - 1, 4 * piece_size, position_count - 1]
  var excerpt = Excerpt.of(addresses.map(at => address.position_at(at)))
  for at in 0..packed_size by piece_size {
    excerpt.take_from(packed[at..].first_items(piece_size), at)
  }

  for at in addresses {
    expect Table.excerpt(excerpt).verdict_at(at) == table.verdict_at(at)
  }
}
