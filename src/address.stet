// Numbers every position from 0, with no gaps.
//
// Positions are ordered by how many geese they have, then by the flock's rank among flocks of that
// size, then by whose turn it is, and last by which of the free points the fox is on. The positions
// that differ only in the fox's point make up a *row*.
//
// In this order, every move leads to a lower row. A capture makes the flock smaller, an advance
// lowers its rank, and a plain step by the fox goes from the flock's second row to its first.
part proofs/address

import ./board {
  Flock, Point, Points, Position, Side, all_points, has, max_geese, only, point_count, points_in,
}

pub type FlockSize = Int where 0 <= it <= max_geese

// binomials[n][k] is the number of ways to choose k points from n. Each n's fill a vector.
const binomials: [[u32; 8]; 26] = pascals_triangle()

// section_starts[k] is the first address that has k geese.
const section_starts: [Int; 8] = count_sections()

pub const position_count = section_starts[max_geese + 1]

pub type Address = Int where 0 <= it < position_count

pub fn address_of(position: Position) -> Address {
  claim result == numbered(position)
  claim never panics
  claim terminates

  proof number_is_in_range(position)
  row_start(position.geese, position.turn) + free_points_below(position.geese, position.fox)
}

pub fn position_at(address: Address) -> Position {
  claim address_of(result) == address
  claim never panics
  claim terminates

  var size: FlockSize = max_geese
  while address < section_starts[size] { size -= 1 }

  offset = address - section_starts[size]
  row = offset / row_size(size)
  geese = flock_at(size, row / 2)
  fox = free_point(geese, offset % row_size(size))
  Position { geese, fox, turn: if row % 2 == 0 { :geese } else { :fox } }
}

// Every board has an address of its own, and that address gives the same board back.
pub proof fn board_comes_back(position: Position) {
  claim position_at(address_of(position)) == position

  number_is_its_own(position_at(address_of(position)), position)
}

pub proof fn no_address_is_shared(a: Position, b: Position) {
  require a != b
  claim address_of(a) != address_of(b)

  number_is_its_own(a, b)
}

// This is the formula in README.md.
pub spec fn numbered(position: Position) -> Int {
  opaque

  size = position.geese.count_ones()
  row = 2 * ranked(position.geese) + Int(position.turn is :fox)
  section_starts[size] + row * (25 - size) + free_points_below(position.geese, position.fox)
}

pub inline fn free_points_below(geese: Points, point: Point) -> Int {
  point - (geese & (only(point) - 1)).count_ones()
}

// Returns the free point that has this many others below it.
inline fn free_point(geese: Flock, index: Int) -> Point {
  require 0 <= index < row_size(geese.count_ones())
  claim not has(geese, result) and free_points_below(geese, result) == index
  claim never panics

  // Each goose that's at or below the point pushes it one further on.
  var point = index
  spec var done: Points = 0
  for goose in points_in(geese) {
    invariant is_split(geese, done, _rest.left)
    invariant is_pushed(index, point, done)

    proof take_lowest(geese, done, geese & ~done, goose)
    proof push_on(index, point, done, goose)
    spec done |= only(goose)
    point += Int(goose <= point)
  }

  point
}

pub fn row_start(geese: Flock, turn: Side) -> Address {
  size = geese.count_ones()
  flock_start(size, rank_of(geese)) + Int(turn is :fox) * row_size(size)
}

// Returns the first address of the flock that has this size and rank.
pub fn flock_start(size: FlockSize, rank: Size) -> Int {
  section_starts[size] + 2 * rank * row_size(size)
}

pub fn row_size(size: FlockSize) -> Int { point_count - size }

pub fn flock_count(size: FlockSize) -> Int { binomials[point_count][size] }

// Counts the flocks of the same size that are smaller as numbers. This is the combinatorial number
// system: the kth goose from the bottom, on point n, adds n choose k.
pub fn rank_of(geese: Flock) -> Int {
  claim result == ranked(geese)
  claim 0 <= result < flock_count(geese.count_ones()) by { rank_is_in_range(geese, point_count) }
  claim never panics
  claim terminates

  var rank = 0, k = 0
  spec var done: Points = 0
  for goose in points_in(geese) {
    invariant is_split(geese, done, _rest.left)
    invariant k == done.count_ones() and rank == ranked(done)

    proof take_lowest(geese, done, geese & ~done, goose)
    proof add_top_goose(done, goose)
    proof rank_is_in_range(done, point_count)
    spec done |= only(goose)
    k += 1
    rank += binomials[goose][k]
  }

  rank
}

pub fn flock_at(size: FlockSize, rank: Int) -> Flock {
  require 0 <= rank < flock_count(size)
  claim result == unranked(point_count, size, rank)
  claim result.count_ones() == size and ranked(result) == rank
  claim never panics

  proof ranking_undoes_unranking(point_count, size, rank)
  flocks_at(size, [u32(rank)])[0]
}

// Unranks several flocks side by side, one in each lane of a vector.
pub inline fn flocks_at<n>(size: FlockSize, ranks: [u32; n]) -> [Points; n] {
  claim every i in 0..n {
    if ranks[i] < flock_count(size) { result[i] == unranked(point_count, size, ranks[i]) }
  }

  var geese = [u32(0); n], k = [u32(size); n], rest = ranks
  for point in reverse 0..point_count {
    invariant every i in 0..n { is_on_course(size, ranks[i], point, geese[i], k[i], rest[i]) }

    choices = binomials[point]
    for i in 0..n {
      invariant every j in 0..i { is_on_course(size, ranks[j], point, geese[j], k[j], rest[j]) }

      proof stay_on_course(size, ranks[i], point, geese[i], k[i], rest[i])

      // Once k is 0, so is the rest, and no more geese are placed. So nothing wraps.
      skipped = choices[Int(k[i] & 7)]
      has_goose = skipped <= rest[i]
      geese[i] |= if has_goose { only(point) } else { 0 }
      rest[i] -%= if has_goose { skipped } else { 0 }
      k[i] -%= u32(has_goose)
    }
  }

  geese
}

fn pascals_triangle() -> [[u32; 8]; 26] {
  var rows: [[u32; 8]; 26] = [[1, 0, 0, 0, 0, 0, 0, 0]; 26]
  for n in 1..=point_count {
    for k in 1..8 { rows[n][k] = rows[n - 1][k - 1] + rows[n - 1][k] }
  }

  rows
}

fn count_sections() -> [Int; 8] {
  var starts = [0; 8]
  for size in 0..=max_geese {
    starts[size + 1] = starts[size] + 2 * flock_count(size) * row_size(size)
  }

  starts
}
