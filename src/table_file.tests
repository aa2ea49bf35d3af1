import random
import ./solver

fn encode(packed: [u8]) -> List<u8> {
  var bytes = List<u8>()
  write(piece => bytes.extend(piece), add => for piece in packed.chunks(100_000) { add(piece) })
  bytes
}

// Returns the verdicts that a Checker passes on, if the file is cut into pieces of this size.
fn check_in_pieces(bytes: [u8], piece_size: Int) -> List<u8> {
  var checker = Checker.new(), packed = List<u8>()
  for piece in bytes.chunks(piece_size) {
    checker.add(piece, (verdicts, at) => {
      expect at == packed.size
      packed.extend(verdicts)
    })
  }

  checker.finish()
  packed
}

fn expect_refusal(bytes: [u8], problem: Problem) {
  expect decode(bytes) fails problem
  expect check_in_pieces(bytes, 16_384) fails problem
}

test "a file is checked, and its verdicts passed on, wherever its pieces end" {
  packed = solver.packed_verdicts()
  piece_size = each(7, 4096, checksum_at - 1, checksum_at, checksum_at + 1, file_size)
  expect check_in_pieces(encode(packed), piece_size) == packed
}

test "a saved table reads back, and takes two bits a position" {
  bytes = encode(solver.packed_verdicts())
  expect bytes.size == 8 + 2_375_638 + 4
  expect decode(bytes) == solver.solve()
}

// If this fails, tables that people have saved are out of date, so raise the signature's version,
// and change `right_checksum`.
test "the file is the same as the ones already saved" {
  expect encode(solver.packed_verdicts()).load_le32(checksum_at) == 3_078_173_110
}

test "a file with a changed bit, or of another size, is refused" {
  var bytes = encode(solver.packed_verdicts()), rng = random.new(1)
  places = [8, checksum_at - 1, checksum_at, file_size - 1]
  for at in List.filled_by(20, _ => 8 + rng.below(packed_size)) + places {
    bit = u8(1) << rng.below(8)
    bytes[at] ^= bit
    expect_refusal(bytes, :damaged)
    bytes[at] ^= bit
  }

  expect_refusal([], :not_a_table)
  expect_refusal(concat(["FOXGEES2", bytes[8..]]), :not_a_table)
  expect_refusal(bytes[..8], :wrong_size)
  expect_refusal(bytes[..file_size - 1], :wrong_size)
  expect_refusal(bytes + [0], :wrong_size)
}

test "a table with a gap in it is refused, even if its checksum is right" {
  expect_refusal(encode(List.filled(packed_size, u8(0))), :damaged)

  // The last byte has two addresses, and its other bits are spare.
  var packed = solver.packed_verdicts()
  packed[packed_size - 1] = each(0b0000_0011, 0b0011_0011, 0b0011_1111)
  expect Table.from_packed(packed) is none
  expect_refusal(encode(packed), :damaged)
}
