part of audit

// The word starts with the 25 verdicts that are saved from this address on.
spec fn has_slots(word: u64, bytes: [u8], start: Int) -> Bool {
  opaque

  every n in 0..25 { pair(word, n) == slot(bytes, start + n) }
}

spec fn Batch.is_loaded(self, i: Int, bytes: [u8], start: Int, size: FlockSize) -> Bool {
  require 0 <= i < batch_size

  at = start + 2 * row_size(size) * i
  has_slots(@geese_turn[i], bytes, at) and has_slots(@fox_turn[i], bytes, at + row_size(size))
}

proof fn load_row(bytes: [u8], at: Int) {
  require at >= 0
  claim if at / 4 + 8 <= bytes.size {
    has_slots(bytes.load_le64(at / 4) >> (2 * (at % 4)), bytes, at)
  }
}

proof fn open_up(word: u64, taken: Row, bytes: [u8], start: Int) {
  require has_slots(word, bytes, start)
  claim if rows.is_flock(taken) {
    is_unpacked(with_gaps(word ^ rows.wins, taken), taken, bytes, start)
  }

  prove every n in 0..25 { pair(word ^ rows.wins, n) == pair(word, n) ^ 0b10 } by bits
}

// `rest` has the geese from some point up.
spec fn is_top_of(taken: Row, rest: Row) -> Bool {
  rows.is_flock(rest) and taken & (rest | (0 -% rest)) == rest
}

// The row is the saved one, with a gap at each of these points.
spec fn has_gaps_at(opened: Row, row: u64, saved: u64) -> Bool {
  every fox in 0..25 {
    if pair(opened, fox) == 0 { pair(row, fox) == pair(saved, rows.place(opened, fox)) }
  }
}

// One turn of the loop in `with_gaps` opens a gap for the lowest goose that's left.
proof fn open_one(saved: u64, taken: Row, row: u64, rest: Row) {
  require rows.is_flock(taken), is_top_of(taken, rest), has_gaps_at(taken & ~rest, row, saved)

  spec from_goose = rest | (0 -% rest)
  spec next = rest & (from_goose <<% 2)
  spec moved = (row & ~from_goose) | ((row <<% 2) & from_goose)
  claim is_top_of(taken, next) and next.count_ones() == max(rest.count_ones() - 2, 0)
  claim has_gaps_at(taken & ~next, moved, saved)

  prove every fox in 0..25 {
    if pair(taken & ~next, fox) == 0 {
      pair(moved, fox) == pair(saved, rows.place(taken & ~next, fox))
    }
  } by {
    move_one(taken, row, rest, fox)
  }
}

// A point above the new gap gets what the one below it had.
proof fn move_one(taken: Row, row: u64, rest: Row, fox: Point) {
  require rows.is_flock(taken), is_top_of(taken, rest)

  spec from_goose = rest | (0 -% rest)
  spec opened = taken & ~(rest & (from_goose <<% 2))
  spec was = if pair(from_goose, fox) == 0 { fox } else { max(fox - 1, 0) }
  claim if pair(opened, fox) == 0 {
    pair((row & ~from_goose) | ((row <<% 2) & from_goose), fox) == pair(row, was)
      and pair(taken & ~rest, was) == 0
      and rows.place(opened, fox) == rows.place(taken & ~rest, was)
  }

  if rest == 0 { return }

  goose = rest.trailing_zeros() / 2
  prove goose < 25 and from_goose == ~u64(0) <<% (2 * goose) by bits
  prove opened == (taken & ~rest) | (u64(3) <<% (2 * goose)) by bits
  shift_from(row, goose, fox)
  count_past(taken & ~rest, goose, fox)
}

proof fn shift_from(row: u64, goose: Point, fox: Point) {
  spec from_goose = ~u64(0) <<% (2 * goose)
  claim (pair(from_goose, fox) == 0) == (fox < goose) by bits
  claim if fox != goose {
    pair((row & ~from_goose) | ((row <<% 2) & from_goose), fox)
      == pair(row, if fox < goose { fox } else { fox - 1 })
  } by bits
}

proof fn count_past(below: Row, goose: Point, fox: Point) {
  require below >> (2 * goose) == 0

  spec opened = below | (u64(3) <<% (2 * goose))
  spec was = if fox < goose { fox } else { max(fox - 1, 0) }
  claim if pair(opened, fox) == 0 {
    fox != goose and pair(below, was) == 0 and rows.place(opened, fox) == rows.place(below, was)
  }
}

proof fn trim_row(row: u64, taken: Row, rest: Row) {
  require rows.is_flock(taken), rest.count_ones() <= 0
  claim taken & ~rest == taken by bits
  claim every fox in 0..25 {
    pair(row & rows.everywhere & ~taken, fox)
      == if pair(taken, fox) == 0 { pair(row, fox) } else { 0 }
  } by bits
}
