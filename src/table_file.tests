import random
import ./solver

fn encode(packed: [u8]) -> List<u8> {
  var bytes = List<u8>()
  write(piece => bytes.extend(piece), add => for piece in packed.chunks(100_000) { add(piece) })
  bytes
}

test "a saved table reads back, and takes two bits a position" {
  table = solver.solve()
  bytes = encode(table.packed())
  expect bytes.size == 8 + 2_375_638 + 4
  expect decode(bytes).packed() == table.packed()
}

// If this fails, tables that people have saved are out of date, so raise the signature's version.
test "the file is the same as the ones already saved" {
  expect encode(solver.solve().packed()).load_le32(checksum_at) == 3_078_173_110
}

test "a file with a changed bit, or of another size, is refused" {
  var bytes = encode(solver.solve().packed()), rng = random.new(1)
  places = [8, checksum_at - 1, checksum_at, file_size - 1]
  for at in List.filled_by(20, _ => 8 + rng.below(packed_size)) + places {
    bit = u8(1) << rng.below(8)
    bytes[at] ^= bit
    expect decode(bytes) fails :damaged
    bytes[at] ^= bit
  }

  expect decode([]) fails :not_a_table
  expect decode(concat(["FOXGEES2", bytes[8..]])) fails :not_a_table
  expect decode(bytes[..8]) fails :wrong_size
  expect decode(bytes[..file_size - 1]) fails :wrong_size
  expect decode(bytes + [0]) fails :wrong_size
}

test "a table with a gap in it is refused, even if its checksum is right" {
  expect decode(encode(List.filled(packed_size, u8(0)))) fails :damaged

  // The last byte has two addresses, and its other bits are spare.
  var packed = copy solver.solve().packed()
  packed[packed_size - 1] = each(0b0000_0011, 0b0011_0011, 0b0011_1111)
  expect Table.from_packed(packed) is none
}
