part of packer

// The first `bits` bits end in this byte, which has only zeros above them.
spec fn is_unfinished(bytes: [u8], bits: Int, byte: u64) -> Bool {
  bits >= 0
    and bits % 2 == 0
    and bits / 8 < bytes.size
    and bytes[bits / 8] == byte
    and byte >> (bits % 8) == 0
}

spec fn has_pairs(bytes: [u8], start: Int, count: Int, row: u64) -> Bool {
  every n in 0..min(count, 32) { slot(bytes, start + n) == pair(row, n) }
}

spec fn is_closed_up(closed: u64, row: Row, taken: Row, size: FlockSize) -> Bool {
  closed >> (2 * (25 - size)) == 0
    and (not rows.is_flock(taken) or taken.count_ones() != 2 * size or every fox in 0..25 {
      if pair(taken, fox) == 0 {
        rows.place(taken, fox) < 25 - size
          and pair(closed, rows.place(taken, fox)) == pair(row, fox) ^ 0b10
      }
    })
}

proof fn close_up(row: Row, taken: Row, size: FlockSize) {
  spec mask = (u64(1) << (2 * (25 - size))) - 1
  claim is_closed_up(without_gaps(row ^ rows.wins, taken) & u64(mask), row, taken, size)

  closed = without_gaps(row ^ rows.wins, taken)
  prove every n in 0..25 {
    if n < 25 - size { pair(closed & u64(mask), n) == pair(closed, n) }
  } by bits

  prove every fox in 0..25 { pair(row ^ rows.wins, fox) == pair(row, fox) ^ 0b10 } by bits
  prove every fox in 0..25 {
    if rows.is_flock(taken) and taken.count_ones() == 2 * size and pair(taken, fox) == 0 {
      rows.place(taken, fox) < 25 - size
    }
  } by bits
}

proof fn join_bits(byte: u64, row: u64, used: Int, row_bits: Int) {
  require 0 <= used < 8,
    used % 2 == 0,
    byte >> used == 0,
    38 <= row_bits <= 50,
    row >> row_bits == 0

  spec word = byte | (row <<% used)
  spec last = word >> ((used + row_bits) / 8 * 8)
  claim every n in 0..4 {
    if 2 * n < used { pair(word, n) == pair(byte, n) }
  } by bits

  claim every n in 0..25 { pair(word, used / 2 + n) == pair(row, n) } by bits
  claim last == byte_of(word, (used + row_bits) / 8)
    and last >> ((used + row_bits) % 8) == 0 by bits
}

// Where the fox's point is, once this many gaps have been closed.
spec fn moved_to(taken: Row, fox: Point, done: Int) -> Point {
  require done >= 0

  max(fox - done, rows.place(taken, fox))
}

spec fn is_on_its_way(full: Row, taken: Row, fox: Point, done: Int, row: u64, rest: Row) -> Bool {
  require done >= 0

  at = moved_to(taken, fox, done)
  pair(taken, fox) != 0
    or (pair(row, at) == pair(full, fox)
      and pair(rest, at) == 0
      and rows.place(rest, at) == rows.place(taken, fox))
}

spec fn with_one_closed(row: u64, rest: Row) -> u64 {
  below = (rest -% 1) & ~rest
  (row & below) | ((row >> 2) & ~below)
}

proof fn close_one(row: u64, rest: Row, at: Point) {
  spec next = with_one_closed(rest, rest)
  spec to = max(at - 1, rows.place(rest, at))
  claim next == (rest >> 2) & ~((rest -% 1) & ~rest) by bits
  claim if rows.is_flock(rest) { rows.is_flock(next) } by bits
  claim if rows.is_flock(rest) and pair(rest, at) == 0 {
    pair(with_one_closed(row, rest), to) == pair(row, at)
      and pair(next, to) == 0
      and rows.place(next, to) == rows.place(rest, at)
  }
}
