// Packs rows as the table has them: end to end, and with no room for the geese's points.
import ./address { FlockSize, row_size }
import ./board { max_geese }
import ./rows { Row }

pub type Packer {
  // The first `bits` bits are filled in. Past them, there's room to store a whole word.
  bytes: List<u8> = [],
  bits: Size = 0,
}

pub fn Packer.new() -> Packer { Packer {} }

pub fn Packer.byte_count(self) -> Size { @bits / 8 }

// Adds the two rows of each of some consecutive flocks. `taken` has the points that their geese are
// on. It uses `taken` and `geese_turn` as scratch space.
pub inline fn Packer.add(
  edit self,
  size: FlockSize,
  edit taken: [Row],
  edit geese_turn: [Row],
  fox_turn: [Row],
) {
  require geese_turn.size == taken.size, fox_turn.size == taken.size

  // The table's high bit says that the geese hold, which is that the fox doesn't win.
  row_bits = 2 * row_size(size)
  mask = (u64(1) << row_bits) - 1
  for i in 0..taken.size {
    geese_turn[i] = without_gaps(geese_turn[i] ^ rows.wins, taken[i]) & mask
    taken[i] = without_gaps(fox_turn[i] ^ rows.wins, taken[i]) & mask
  }

  @bytes.grow_to((@bits + 2 * row_bits * taken.size) / 8 + 8, 0)
  edit bytes = @bytes[..]
  var bits = @bits, unfinished = u64(bytes[bits / 8])
  for i in 0..taken.size {
    for row in [geese_turn[i], taken[i]] {
      word = unfinished | (row <<% (bits % 8))
      bytes.store_le64(bits / 8, word)
      unfinished = word >> ((bits % 8 + row_bits) / 8 * 8)
      bits += row_bits
    }
  }

  @bits = bits
}

// Passes on the bytes that are finished, and keeps the one that isn't.
pub fn Packer.flush<E>(edit self, add: fn([u8]) fails E) {
  add(@bytes[..@bits / 8])
  @bytes[0] = @bytes[@bits / 8]
  @bits %= 8
}

// Passes on all that's left, with zeros in the last byte's spare bits.
pub fn Packer.finish<E>(take self, add: fn([u8]) fails E) { add(@bytes[..@bits.ceil_div(8)]) }

// Closes the gap at each goose, from the lowest up.
inline fn without_gaps(full: Row, taken: Row) -> u64 {
  var row = full, rest = taken
  for _ in 0..max_geese {
    below = (rest -% 1) & ~rest
    row = (row & below) | ((row >> 2) & ~below)
    rest = (rest >> 2) & ~below
  }

  row
}
