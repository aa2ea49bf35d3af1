// A whole row of verdicts in one word, so that a rule is applied to all of the fox's points at
// once.
import ./address
import ./board { Flock, Point, Points, all_points, point_count }
import ./rules { is_advance, is_jump_over, is_step }

// Each point has a pair of bits. With the fox on point n, bit 2n says that it gets at least a draw,
// and bit 2n + 1 that it wins. So the fox's better choice is `a | b`, and the geese's is `a & b`.
pub type Row = u64

pub const holds: Row = 0x1_5555_5555_5555
pub const wins: Row = holds << 1
pub const everywhere: Row = holds | wins

// Sets both bits of each of these points.
pub inline fn on(points: Points) -> Row {
  claim every n in 0..32 { pair(result, n) == 3 * ((points >> n) & 1) } by bits

  low = spread(points)
  low | (low <<% 1)
}

// Moves bit n to bit 2n.
pub inline fn spread(points: u32) -> u64 {
  claim every n in 0..32 { (result >> (2 * n)) & 0b11 == u64((points >> n) & 1) } by bits

  var bits = u64(points)
  bits = (bits | (bits << 16)) & 0x0000_ffff_0000_ffff
  bits = (bits | (bits << 8)) & 0x00ff_00ff_00ff_00ff
  bits = (bits | (bits << 4)) & 0x0f0f_0f0f_0f0f_0f0f
  bits = (bits | (bits << 2)) & 0x3333_3333_3333_3333
  (bits | (bits << 1)) & 0x5555_5555_5555_5555
}

// Moves point n's pair to point 31 - n. A jump reflects the fox in the goose, so one rotation of a
// mirrored row brings every landing point to where its jump began.
pub inline fn mirrored(row: Row) -> u64 {
  claim every n in 0..25 { pair(result, 31 - n) == pair(row, n) } by bits

  (((row & holds) << 1) | ((row & wins) >> 1)).reverse_bits()
}

// Gives each point the pair that's opposite it, beyond the goose. It's up to the caller to keep
// only the points from which the fox can make that jump.
pub inline fn beyond(mirror: u64, goose: Point) -> Row { mirror.rotate_left(4 * goose + 2) }

// The rest is for claims. It says a point at a time what the solver and the audit do to a whole
// row.
pub spec fn pair(row: u64, point: Int) -> u64 {
  require 0 <= point < 32

  (row >> (2 * point)) & 0b11
}

// It's what `on` makes of a flock.
pub spec fn is_flock(taken: Row) -> Bool {
  taken & ~everywhere == 0 and taken & wins == (taken & holds) << 1 and taken.count_ones() <= 12
}

// Counts the free points below this one, which gives its place in a saved row.
pub spec fn place(taken: Row, point: Point) -> Int {
  claim 0 <= result <= point by bits

  point - (taken & holds & ((u64(1) << (2 * point)) - 1)).count_ones()
}

pub proof fn places_are_addresses(geese: Flock, fox: Point) {
  claim is_flock(on(geese))
    and place(on(geese), fox) == address.free_points_below(geese, fox) by bits
}

// Each point of `best` has the fox's best choice among the points of `row` that are a step away.
pub spec fn has_best_steps(best: Row, row: Row) -> Bool {
  every bit in 0..2 {
    every fox in 0..25 {
      ((pair(best, fox) >> bit) & 1 == 1)
        == any to in 0..25 { is_step(fox, to) and (pair(row, to) >> bit) & 1 == 1 }
    }
  }
}

// Each point from which the fox can jump the goose has the pair from where it lands. The rest
// have 0.
pub spec fn has_jumps(jumps: Row, mirror: u64, goose: Point) -> Bool {
  every fox in 0..25 {
    pair(jumps, fox)
      == if is_jump_over(fox, goose) { pair(mirror, 31 - (2 * goose - fox)) } else { 0 }
  }
}

// `stuck` has both bits on just those points where the fox leaves the geese no move.
pub spec fn has_stuck_points(stuck: Row, taken: Row) -> Bool {
  every fox in 0..25 {
    pair(stuck, fox) == if can_advance(taken, fox) { 0 } else { 3 }
  }
}

spec fn can_advance(taken: Row, fox: Point) -> Bool {
  any to in 0..25 {
    to != fox
      and pair(taken, to) == 0
      and any from in 0..25 { is_advance(from, to) and pair(taken, from) != 0 }
  }
}
