// The table, which has two bits for each address, and four addresses in a byte.
//
// A side *holds* a position if it can get at least a draw from it. The low bit says that the fox
// holds, and the high bit that the geese do. One of them always does, so 00 means "not solved yet".
import ./address { Address, position_count }
import ./board { Position }
import ./rules { Verdict }

pub const packed_size = position_count.ceil_div(4)

pub type Table { bytes: List<u8> } where bytes.size == packed_size

// Returns none if these bytes leave an address unsolved.
pub fn Table.from_packed(take packed: List<u8>) -> Table? {
  require packed.size == packed_size

  if is_complete(packed, 0) { Table { bytes: packed } } else { none }
}

// Says whether a piece of the packed verdicts, which starts at byte `at`, has none missing.
pub fn is_complete(piece: [u8], at: Size) -> Bool {
  require at + piece.size <= packed_size

  if piece.is_empty() or at + piece.size < packed_size { return has_no_gap(piece) }

  // The bits past the last address have to be zero.
  last = piece[piece.size - 1]
  spare = u8(0xff) <<% (2 * (position_count % 4))
  has_no_gap(piece[..piece.size - 1]) and last & spare == 0 and has_no_gap([last | spare])
}

simd fn has_no_gap(bytes: [u8]) -> Bool {
  var solved = u8(0xff)
  for byte in bytes { solved &= byte | (byte +% byte) }
  solved & 0b1010_1010 == 0b1010_1010
}

pub fn Table.packed(self) -> [u8] { @bytes }

pub fn Table.verdict(self, position: Position) -> Verdict {
  @verdict_at(address.address_of(position))
}

pub fn Table.verdict_at(self, at: Address) -> Verdict {
  match (@bytes[at / 4] >> (2 * (at % 4))) & 0b11 {
    0b01 => :fox_wins
    0b10 => :geese_win
    0b11 => :draw
    else => panic("a position was looked up before it was solved")
  }
}
