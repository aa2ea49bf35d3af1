// Packs rows as the table has them: end to end, and with no room for the geese's points.
part proofs/packer

import ./address { FlockSize, row_size }
import ./board { Point, max_geese }
import ./rows { Row, pair }
import ./verdicts { slot }

pub type Packer {
  // The first `bits` bits are filled in. Past them, there's room to store a whole word.
  bytes: List<u8> = [],
  bits: Size = 0,
}
  claim @bits % 2 == 0 and (@bits == 0 or @bits / 8 < @bytes.size)
  claim @bytes.is_empty() or @bytes[@bits / 8] >> (@bits % 8) == 0

pub fn Packer.new() -> Packer { Packer {} }

pub fn Packer.byte_count(self) -> Size { @bits / 8 }

// Adds the two rows of each of some consecutive flocks. `taken` has the points that their geese are
// on. It uses `taken` and `geese_turn` as scratch space.
pub inline fn Packer.add(
  edit self,
  size: FlockSize,
  edit taken: [Row],
  edit geese_turn: [Row],
  fox_turn: [Row],
) {
  require geese_turn.size == taken.size, fox_turn.size == taken.size

  // Each verdict goes to its own address, and those that were there are left alone.
  claim @bits == old @bits + 4 * row_size(size) * taken.size
  claim every at in 0..old @bits / 2 { slot(@bytes, at) == slot(old @bytes, at) }
  claim every i, geese in old taken {
    start = old @bits / 2 + 2 * row_size(size) * i
    if rows.is_flock(geese) and geese.count_ones() == 2 * size {
      has_row(@bytes, start, (old geese_turn)[i], geese)
        and has_row(@bytes, start + row_size(size), fox_turn[i], geese)
    }
  }

  // The table's high bit says that the geese hold, which is that the fox doesn't win.
  row_bits = 2 * row_size(size)
  mask = (u64(1) << row_bits) - 1
  for i in 0..taken.size {
    invariant every j in 0..i {
      is_closed_up(geese_turn[j], (old geese_turn)[j], (old taken)[j], size)
        and is_closed_up(taken[j], fox_turn[j], (old taken)[j], size)
    }

    proof close_up(geese_turn[i], taken[i], size)
    proof close_up(fox_turn[i], taken[i], size)
    geese_turn[i] = without_gaps(geese_turn[i] ^ rows.wins, taken[i]) & mask
    taken[i] = without_gaps(fox_turn[i] ^ rows.wins, taken[i]) & mask
  }

  @bytes.grow_to((@bits + 2 * row_bits * taken.size) / 8 + 8, 0)
  edit bytes = @bytes[..]
  var bits = @bits, unfinished = u64(bytes[bits / 8])
  for i in 0..taken.size {
    invariant bits == @bits + 2 * row_bits * i and is_unfinished(bytes, bits, unfinished)
    invariant every j in 0..i {
      has_pairs(bytes, @bits / 2 + row_bits * j, row_size(size), geese_turn[j])
        and has_pairs(bytes, @bits / 2 + row_bits * j + row_size(size), row_size(size), taken[j])
    }

    unfinished = put_row(edit bytes, bits, unfinished, geese_turn[i], row_bits)
    unfinished = put_row(edit bytes, bits + row_bits, unfinished, taken[i], row_bits)
    bits += 2 * row_bits
  }

  @bits = bits
}

// Passes on the bytes that are finished, and keeps the one that isn't.
pub fn Packer.flush<E>(edit self, add: fn([u8]) fails E) {
  claim if succeeds {
    @bits == old @bits % 8 and @bytes[0] == (old @bytes)[old @bits / 8]
  }

  add(@bytes[..@bits / 8])
  @bytes[0] = @bytes[@bits / 8]
  @bits %= 8
}

// Passes on all that's left, with zeros in the last byte's spare bits.
pub fn Packer.finish<E>(take self, add: fn([u8]) fails E) { add(@bytes[..@bits.ceil_div(8)]) }

// Stores a row after the first `bits` bits. It takes the byte that they end in, and returns the one
// that the row ends in, so that neither has to be loaded.
inline fn put_row(edit bytes: [u8], bits: Size, unfinished: u64, row: u64, row_bits: Int) -> u64 {
  proved require 38 <= row_bits <= 50, row_bits % 2 == 0, row >> row_bits == 0
  proved require is_unfinished(bytes, bits, unfinished)
  claim is_unfinished(bytes, bits + row_bits, result)
  claim every at in 0..bits / 2 { slot(bytes, at) == slot(old bytes, at) }
  claim has_pairs(bytes, bits / 2, row_bits / 2, row)

  word = unfinished | (row <<% (bits % 8))
  bytes.store_le64(bits / 8, word)
  proof verdicts.word_has_slots(bytes, bits / 8)
  proof join_bits(unfinished, row, bits % 8, row_bits)
  proof loaded_word_has_bytes(bytes, bits / 8)
  prove bytes.load_le64(bits / 8) == word
  word >> ((bits % 8 + row_bits) / 8 * 8)
}

// Closes the gap at each goose, from the lowest up.
inline fn without_gaps(full: Row, taken: Row) -> u64 {
  claim if rows.is_flock(taken) {
    every fox in 0..25 {
      if pair(taken, fox) == 0 { pair(result, rows.place(taken, fox)) == pair(full, fox) }
    }
  }

  var row = full, rest = taken
  for done in 0..max_geese {
    invariant if rows.is_flock(taken) {
      rows.is_flock(rest)
        and every fox in 0..25 { is_on_its_way(full, taken, fox, done, row, rest) }
    }

    proof close_one(row, rest, 0)
    prove every fox in 0..25 {
      if rows.is_flock(taken) {
        is_on_its_way(
          full,
          taken,
          fox,
          done + 1,
          with_one_closed(row, rest),
          with_one_closed(rest, rest),
        )
      }
    } by {
      close_one(row, rest, moved_to(taken, fox, done))
    }

    below = (rest -% 1) & ~rest
    row = (row & below) | ((row >> 2) & ~below)
    rest = (rest >> 2) & ~below
  }

  prove every fox in 0..25 {
    if rows.is_flock(taken) { fox - rows.place(taken, fox) <= 6 }
  } by bits

  row
}

// From `start` on, the bytes have the row's verdict for each free point, as the table writes them.
spec fn has_row(bytes: [u8], start: Int, row: Row, taken: Row) -> Bool {
  every fox in 0..25 {
    if pair(taken, fox) == 0 {
      slot(bytes, start + rows.place(taken, fox)) == pair(row, fox) ^ 0b10
    }
  }
}
