// Numbers every position from 0, with no gaps.
//
// Positions are ordered by how many geese they have, then by the flock's rank among flocks of that
// size, then by whose turn it is, and last by which of the free points the fox is on. The positions
// that differ only in the fox's point make up a *row*.
//
// In this order, every move leads to a lower row. A capture makes the flock smaller, an advance
// lowers its rank, and a plain step by the fox goes from the flock's second row to its first.
import ./board { Flock, Point, Points, Position, Side, each_point, max_geese, only, point_count }

pub type FlockSize = Int where 0 <= it <= max_geese

// binomials[n][k] is the number of ways to choose k points from n.
const binomials: [[Int; 7]; 26] = pascals_triangle()

// section_starts[k] is the first address that has k geese.
const section_starts: [Int; 8] = count_sections()

pub const position_count = section_starts[max_geese + 1]

pub type Address = Int where 0 <= it < position_count

pub fn address_of(position: Position) -> Address {
  geese_below = (position.geese & (only(position.fox) - 1)).count_ones()
  row_start(position.geese, position.turn) + position.fox - geese_below
}

pub fn position_at(address: Address) -> Position {
  tested claim address_of(result) == address

  var size: FlockSize = max_geese
  while address < section_starts[size] { size -= 1 }
  offset = address - section_starts[size]
  row = offset / row_size(size)
  geese = flock_at(size, row / 2)

  // Each goose that's at or below the fox's point pushes it one further on.
  var fox = offset % row_size(size)
  each_point(geese, goose => { fox += Int(goose <= fox) })
  Position { geese, fox, turn: if row % 2 == 0 { :geese } else { :fox } }
}

pub fn row_start(geese: Flock, turn: Side) -> Address {
  size = geese.count_ones()
  section_starts[size] + (2 * rank_of(geese) + Int(turn is :fox)) * row_size(size)
}

pub fn row_size(size: FlockSize) -> Int { point_count - size }

pub fn flock_count(size: FlockSize) -> Int { binomials[point_count][size] }

// Counts the flocks of the same size that are smaller as numbers. This is the combinatorial number
// system: the kth goose from the bottom, on point n, adds n choose k.
fn rank_of(geese: Flock) -> Int {
  var rank = 0, k = 0
  each_point(geese, goose => {
    k += 1
    rank += binomials[goose][k]
  })

  rank
}

pub fn flock_at(size: FlockSize, rank: Int) -> Flock {
  require 0 <= rank < flock_count(size)

  var geese: Points = 0, k = size, rest = rank
  for point in reverse 0..point_count {
    if binomials[point][k] <= rest {
      geese |= only(point)
      rest -= binomials[point][k]
      k -= 1
    }
  }

  geese
}

fn pascals_triangle() -> [[Int; 7]; 26] {
  var rows = [[1, 0, 0, 0, 0, 0, 0]; 26]
  for n in 1..=point_count {
    for k in 1..=max_geese { rows[n][k] = rows[n - 1][k - 1] + rows[n - 1][k] }
  }

  rows
}

fn count_sections() -> [Int; 8] {
  var starts = [0; 8]
  for size in 0..=max_geese {
    starts[size + 1] = starts[size] + 2 * flock_count(size) * row_size(size)
  }

  starts
}
