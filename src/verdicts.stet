// The table, which has two bits for each address, and four addresses in a byte.
//
// A side *holds* a position if it can get at least a draw from it. The low bit says that the fox
// holds, and the high bit that the geese do. One of them always does, so 00 means "not solved yet".
import ./address { Address, position_count }
import ./board { Flock, Points, Position, Side, all_points, each_point }
import ./rows { spread }
import ./rules { Verdict }

pub const packed_size = position_count.ceil_div(4)

// The spare bytes let any row be read or written as one word.
const padded_size = packed_size + 8

pub type Table { bytes: List<u8> } where bytes.size == padded_size

// The verdicts for one flock and one side to move, as sets of the points that the fox may be on.
pub data Row { fox_holds: Points, geese_hold: Points }

pub fn Table.unsolved() -> Table { Table { bytes: List.filled(padded_size, u8(0)) } }

// Returns none if these bytes leave an address unsolved.
pub fn Table.from_packed(packed: [u8]) -> Table? {
  require packed.size == packed_size

  var table = Table.unsolved(), solved = 0
  table.bytes[..packed_size].copy_from(packed)
  for at in 0..packed_size by 8 {
    pairs = table.bytes.load_le64(at)
    solved += even_bits(pairs | (pairs >> 1)).count_ones()
  }

  // Bits past the last address mustn't make up for a missing verdict.
  has_stray_bits = table.bytes.load_le64(position_count / 4) >> (2 * (position_count % 4)) != 0
  if solved == position_count and not has_stray_bits { table } else { none }
}

pub fn Table.packed(self) -> [u8] { @bytes[..packed_size] }

pub fn Table.verdict(self, position: Position) -> Verdict {
  @verdict_at(address.address_of(position))
}

pub fn Table.verdict_at(self, at: Address) -> Verdict {
  match (@bytes[at / 4] >> (2 * (at % 4))) & 0b11 {
    0b01 => :fox_wins
    0b10 => :geese_win
    0b11 => :draw
    else => panic("a position was looked up before it was solved")
  }
}

// The points that have a goose are in neither set.
pub fn Table.row(self, geese: Flock, turn: Side) -> Row {
  start = address.row_start(geese, turn)

  // A row has no room for the geese's points, so open a gap at each.
  var pairs = @bytes.load_le64(start / 4) >> (2 * (start % 4))
  each_point(geese, goose => {
    below = (u64(1) << (2 * goose)) - 1
    pairs = (pairs & below) | ((pairs & ~below) <<% 2)
  })

  // What's above the last point came from the next row.
  Row { fox_holds: even_bits(pairs) & all_points, geese_hold: even_bits(pairs >> 1) & all_points }
}

// Fills in a row that wasn't solved yet. It ignores the points that have a goose.
pub fn Table.fill_row(edit self, geese: Flock, turn: Side, row: Row) {
  start = address.row_start(geese, turn)
  var pairs = spread(row.fox_holds & all_points) | (spread(row.geese_hold & all_points) << 1)
  var closed = 0
  each_point(geese, goose => {
    below = (u64(1) << (2 * (goose - closed))) - 1
    pairs = (pairs & below) | ((pairs >> 2) & ~below)
    closed += 1
  })

  @bytes.store_le64(start / 4, @bytes.load_le64(start / 4) | (pairs << (2 * (start % 4))))
}

// Moves bit 2n to bit n, and drops the odd bits.
inline fn even_bits(pairs: u64) -> u32 {
  claim every n in 0..32 { u64((result >> n) & 1) == (pairs >> (2 * n)) & 1 } by bits

  var bits = pairs & 0x5555_5555_5555_5555
  bits = (bits | (bits >> 1)) & 0x3333_3333_3333_3333
  bits = (bits | (bits >> 2)) & 0x0f0f_0f0f_0f0f_0f0f
  bits = (bits | (bits >> 4)) & 0x00ff_00ff_00ff_00ff
  bits = (bits | (bits >> 8)) & 0x0000_ffff_0000_ffff
  u32.wrap(bits | (bits >> 16))
}
