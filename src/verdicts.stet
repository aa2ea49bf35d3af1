// The table, which has two bits for each address, and four addresses in a byte.
//
// A side *holds* a position if it can get at least a draw from it. The low bit says that the fox
// holds, and the high bit that the geese do. One of them always does, so 00 means "not solved yet".
part proofs/verdicts

import ./address { Address, position_count }
import ./board { Position }
import ./rules { Move, Verdict }

pub const packed_size = position_count.ceil_div(4)

type Packed = List<u8> where it.size == packed_size

// Most commands need only a few verdicts, and memory takes longer to set up than they do to find.
pub type Table = whole(Packed) | excerpt(Excerpt)

// The verdicts at some chosen addresses, which are picked out of the table's pieces as they go by.
pub type Excerpt { addresses: List<Address>, codes: List<u8> } where codes.size == addresses.size
  claim @addresses.is_sorted()
  claim every code in @codes { code <= 0b11 }

// Returns none if these bytes leave an address unsolved.
pub fn Table.from_packed(take packed: List<u8>) -> Table? {
  require packed.size == packed_size
  claim (result is not none) == are_sound(packed, 0)
  claim if result is some(table) { table == :whole(packed) and table.knows_everything() }

  if is_complete(packed, 0) { :whole(packed) } else { none }
}

// Returns none if any of the excerpt's verdicts wasn't found, or was missing from the table.
pub fn Table.from_excerpt(take excerpt: Excerpt) -> Table? {
  claim if result is some(table) {
    table == :excerpt(excerpt) and every at: Address {
      if excerpt.wants(at) { table.code_at(at) != 0 }
    }
  }

  if excerpt.codes.has(0) { none } else { :excerpt(excerpt) }
}

// Says whether a piece of the packed verdicts, which starts at byte `at`, has none missing.
pub fn is_complete(piece: [u8], at: Size) -> Bool {
  require at + piece.size <= packed_size
  claim result == are_sound(piece, at)
  claim never panics

  if piece.is_empty() or at + piece.size < packed_size { return has_no_gap(piece) }

  // The bits past the last address have to be zero.
  last = piece[piece.size - 1]
  spare = u8(0xff) <<% (2 * (position_count % 4))
  has_no_gap(piece[..piece.size - 1]) and last & spare == 0 and has_no_gap([last | spare])
}

// A verdict's high bit is set in `marks` unless both of its bits are zero.
simd fn has_no_gap(bytes: [u8]) -> Bool {
  claim result == every byte in bytes { is_full(byte) }
  claim never panics

  var marks = [[u64.max_value(); 8]; 4], at: Size = 0
  while at + 256 <= bytes.size {
    invariant at <= bytes.size
    invariant are_all_marked(marks) == is_full_to(bytes, at)

    for row in 0..4 {
      invariant are_all_marked(marks) == is_full_to(bytes, at + 64 * row)

      for k in 0..8 {
        invariant are_all_marked(marks) == is_full_to(bytes, at + 64 * row + 8 * k)

        word = bytes.load_le64(at + 64 * row + 8 * k)
        proof mark_word(marks[row][k], bytes, at + 64 * row + 8 * k)
        marks[row][k] &= word | (word <<% 1)
      }
    }

    at += 256
  }

  var all = u64.max_value()
  for k in 0..8 { all &= marks[0][k] & marks[1][k] & marks[2][k] & marks[3][k] }
  prove is_marked(all) == are_all_marked(marks) by bits
  var rest = u8(0xff)
  for i in at..bytes.size {
    proof mark_byte(rest, bytes[i])
    rest &= bytes[i] | (bytes[i] <<% 1)
  }

  all | 0x5555_5555_5555_5555 == u64.max_value() and rest | 0x55 == 0xff
}

pub fn Table.verdict(self, position: Position) -> Verdict {
  proved require @knows(position)
  claim result == @says(position)
  claim never panics

  @verdict_at(address.address_of(position))
}

pub fn Table.verdict_at(self, at: Address) -> Verdict {
  proved require @code_at(at) != 0
  claim never panics

  match @code_at(at) {
    0b01 => :fox_wins
    0b10 => :geese_win
    0b11 => :draw
    else => panic("a position was looked up before it was solved or read")
  }
}

// Returns an address's two bits, or 0 if the table doesn't have them.
pub fn Table.code_at(self, at: Address) -> u8 {
  claim result <= 0b11
  claim never panics

  match self {
    :whole(packed) => code_in(packed[at / 4], at)
    :excerpt(excerpt) => excerpt.code_at(at)
  }
}

pub spec fn Table.knows(self, position: Position) -> Bool {
  opaque

  @code_at(address.address_of(position)) != 0
}

// The verdict that a position's two bits stand for, as README.md gives them.
pub spec fn Table.says(self, position: Position) -> Verdict {
  opaque

  code = @code_at(address.address_of(position))
  if code == 1 { :fox_wins } else if code == 2 { :geese_win } else { :draw }
}

pub spec fn Table.knows_all(self, positions: [Position]) -> Bool {
  every position in positions { @knows(position) }
}

// It has the verdict after each legal move.
pub spec fn Table.knows_moves(self, position: Position) -> Bool {
  every move: Move {
    if rules.is_legal(position, move) { @knows(rules.after(position, move)) }
  }
}

pub spec fn Table.knows_everything(self) -> Bool {
  every at: Address { @code_at(at) != 0 }
}

pub spec fn Excerpt.wants(self, at: Address) -> Bool { @addresses.has(at) }

pub fn Excerpt.of(positions: [Position]) -> Excerpt {
  claim every position in positions { result.wants(address.address_of(position)) }
  claim every at: Address { result.code_at(at) == 0 }

  var addresses = positions.map(position => address.address_of(position))
  addresses.sort()
  Excerpt { codes: List.filled(addresses.size, u8(0)), addresses }
}

// Picks its verdicts out of a piece of the packed ones, which starts at byte `at`.
pub fn Excerpt.take_from(edit self, piece: [u8], at: Size) {
  claim @addresses == old @addresses
  claim every wanted: Address {
    @code_at(wanted)
      == if @wants(wanted) and at <= wanted / 4 < at + piece.size {
        code_in(piece[wanted / 4 - at], wanted)
      } else {
        (old self).code_at(wanted)
      }
  }

  claim never panics

  for i in @addresses.partition_point(wanted => wanted / 4 < at)..@addresses.size {
    invariant every j, wanted in @addresses {
      @codes[j]
        == if j < i and at <= wanted / 4 < at + piece.size {
          code_in(piece[wanted / 4 - at], wanted)
        } else {
          (old @codes)[j]
        }
    }

    byte = piece.get(@addresses[i] / 4 - at) else return
    @codes[i] = code_in(byte, @addresses[i])
  }
}

// Returns the first of the packed bytes, from `at` on, that has one of its verdicts.
pub fn Excerpt.next_byte(self, at: Size) -> Size? {
  wanted = try @addresses.get(@addresses.partition_point(each => each / 4 < at))
  wanted / 4
}

pub fn Excerpt.code_at(self, at: Address) -> u8 {
  i = @addresses.partition_point(wanted => wanted < at)
  if @addresses.get(i) == at { @codes[i] } else { 0 }
}

pub fn code_in(byte: u8, at: Address) -> u8 {
  // It reads the bits that the packer and the audit have for that address.
  claim result == slot([byte], at % 4)

  (byte >> (2 * (at % 4))) & 0b11
}

// Each of the byte's four addresses has a verdict.
pub spec fn is_full(byte: u8) -> Bool {
  byte & 0x03 != 0 and byte & 0x0c != 0 and byte & 0x30 != 0 and byte & 0xc0 != 0
}

// The byte at this place in a table has a verdict for each address, and zeros past the last one.
pub spec fn is_sound(byte: u8, at: Int) -> Bool {
  every slot in 0..4 {
    ((byte >> (2 * slot)) & 0b11 != 0) == (4 * at + slot < position_count)
  }
}

// The two bits at this index of some packed bytes, or 0 if they don't reach that far.
pub spec fn slot(bytes: [u8], at: Int) -> u8 {
  if 0 <= at < 4 * bytes.size { (bytes[at / 4] >> (2 * (at % 4))) & 0b11 } else { 0 }
}

pub spec fn are_sound(piece: [u8], at: Int) -> Bool {
  every i in 0..piece.size { is_sound(piece[i], at + i) }
}

// So a word can be loaded or stored in place of 32 verdicts.
pub proof fn word_has_slots(bytes: [u8], at: Int) {
  require 0 <= at, at + 8 <= bytes.size
  claim every n in 0..32 {
    slot(bytes, 4 * at + n) == (bytes.load_le64(at) >> (2 * n)) & 0b11
  }
}
