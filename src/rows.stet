// A whole row of verdicts in one word, so that a rule is applied to all of the fox's points at
// once.
import ./board { Point, Points, all_points, point_count }

// Each point has a pair of bits. With the fox on point n, bit 2n says that it gets at least a draw,
// and bit 2n + 1 that it wins. So the fox's better choice is `a | b`, and the geese's is `a & b`.
pub type Row = u64

pub const holds: Row = 0x1_5555_5555_5555
pub const wins: Row = holds << 1
pub const everywhere: Row = holds | wins

// Sets both bits of each of these points.
pub inline fn on(points: Points) -> Row {
  low = spread(points)
  low | (low <<% 1)
}

// Moves bit n to bit 2n.
pub inline fn spread(points: u32) -> u64 {
  claim every n in 0..32 { (result >> (2 * n)) & 0b11 == u64((points >> n) & 1) } by bits

  var bits = u64(points)
  bits = (bits | (bits << 16)) & 0x0000_ffff_0000_ffff
  bits = (bits | (bits << 8)) & 0x00ff_00ff_00ff_00ff
  bits = (bits | (bits << 4)) & 0x0f0f_0f0f_0f0f_0f0f
  bits = (bits | (bits << 2)) & 0x3333_3333_3333_3333
  (bits | (bits << 1)) & 0x5555_5555_5555_5555
}

// Moves point n's pair to point 31 - n. A jump reflects the fox in the goose, so one rotation of a
// mirrored row brings every landing point to where its jump began.
pub inline fn mirrored(row: Row) -> u64 {
  (((row & holds) << 1) | ((row & wins) >> 1)).reverse_bits()
}

// Gives each point the pair that's opposite it, beyond the goose. It's up to the caller to keep
// only the points from which the fox can make that jump.
pub inline fn beyond(mirror: u64, goose: Point) -> Row { mirror.rotate_left(4 * goose + 2) }
