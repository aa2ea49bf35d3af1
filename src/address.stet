// Numbers every position from 0, with no gaps.
//
// Positions are ordered by how many geese they have, then by the flock's rank among flocks of that
// size, then by whose turn it is, and last by which of the free points the fox is on. The positions
// that differ only in the fox's point make up a *row*.
//
// In this order, every move leads to a lower row. A capture makes the flock smaller, an advance
// lowers its rank, and a plain step by the fox goes from the flock's second row to its first.
import ./board { Flock, Point, Points, Position, Side, max_geese, only, point_count, points_in }

pub type FlockSize = Int where 0 <= it <= max_geese

// binomials[n][k] is the number of ways to choose k points from n. Each n's fill a vector.
const binomials: [[u32; 8]; 26] = pascals_triangle()

// section_starts[k] is the first address that has k geese.
const section_starts: [Int; 8] = count_sections()

pub const position_count = section_starts[max_geese + 1]

pub type Address = Int where 0 <= it < position_count

pub fn address_of(position: Position) -> Address {
  geese_below = (position.geese & (only(position.fox) - 1)).count_ones()
  row_start(position.geese, position.turn) + position.fox - geese_below
}

pub fn position_at(address: Address) -> Position {
  tested claim address_of(result) == address

  var size: FlockSize = max_geese
  while address < section_starts[size] { size -= 1 }
  offset = address - section_starts[size]
  row = offset / row_size(size)
  geese = flock_at(size, row / 2)

  // Each goose that's at or below the fox's point pushes it one further on.
  var fox = offset % row_size(size)
  for goose in points_in(geese) { fox += Int(goose <= fox) }
  Position { geese, fox, turn: if row % 2 == 0 { :geese } else { :fox } }
}

pub fn row_start(geese: Flock, turn: Side) -> Address {
  size = geese.count_ones()
  flock_start(size, rank_of(geese)) + Int(turn is :fox) * row_size(size)
}

// Returns the first address of the flock that has this size and rank.
pub fn flock_start(size: FlockSize, rank: Size) -> Int {
  section_starts[size] + 2 * rank * row_size(size)
}

pub fn row_size(size: FlockSize) -> Int { point_count - size }

pub fn flock_count(size: FlockSize) -> Int { binomials[point_count][size] }

// Counts the flocks of the same size that are smaller as numbers. This is the combinatorial number
// system: the kth goose from the bottom, on point n, adds n choose k.
pub fn rank_of(geese: Flock) -> Int {
  var rank = 0, k = 0
  for goose in points_in(geese) {
    k += 1
    rank += binomials[goose][k]
  }

  rank
}

pub fn flock_at(size: FlockSize, rank: Int) -> Flock {
  require 0 <= rank < flock_count(size)

  flocks_at(size, [u32(rank)])[0]
}

// Unranks several flocks side by side, one in each lane of a vector.
pub inline fn flocks_at<n>(size: FlockSize, ranks: [u32; n]) -> [Points; n] {
  var geese = [u32(0); n], k = [u32(size); n], rest = ranks
  for point in reverse 0..point_count {
    choices = binomials[point]
    for i in 0..n {
      // Once k is 0, so is the rest, and no more geese are placed. So nothing wraps.
      skipped = choices[Int(k[i] & 7)]
      has_goose = skipped <= rest[i]
      geese[i] |= if has_goose { only(point) } else { 0 }
      rest[i] -%= if has_goose { skipped } else { 0 }
      k[i] -%= u32(has_goose)
    }
  }

  geese
}

fn pascals_triangle() -> [[u32; 8]; 26] {
  var rows: [[u32; 8]; 26] = [[1, 0, 0, 0, 0, 0, 0, 0]; 26]
  for n in 1..=point_count {
    for k in 1..8 { rows[n][k] = rows[n - 1][k - 1] + rows[n - 1][k] }
  }

  rows
}

fn count_sections() -> [Int; 8] {
  var starts = [0; 8]
  for size in 0..=max_geese {
    starts[size + 1] = starts[size] + 2 * flock_count(size) * row_size(size)
  }

  starts
}
