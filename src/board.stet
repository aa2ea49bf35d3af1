// The board: five rows of five points, joined by lines. Every point is joined to its neighbors in
// its row and column, and every second point to its diagonal neighbors as well.

pub const width = 5
pub const point_count = width * width
pub const max_geese = 6

// Points are numbered along the rows, from a1 = 0 to e5 = 24. The geese head for the low numbers.
pub type Point = Int where 0 <= it < point_count

// A set of points, in which point n is bit n.
pub type Points = u32

pub const all_points: Points = (1 << point_count) - 1

pub type Flock = Points where it <= all_points and it.count_ones() <= max_geese

pub table Side | opponent: Side {
  geese        | :fox
  fox          | :geese
}

pub data Position { geese: Flock, fox: Point, turn: Side } where not has(geese, fox)

// The geese fill the top row, with their leader on c4, and the fox waits on c1.
pub const opening = Position { geese: 0b11111_00100_00000_00000_00000, fox: 2, turn: :geese }

// `offset` is what a step adds to a point's number, and `starts` has the points that have a line
// in that direction.
pub table Direction | offset: Int | starts: Points {
  down_left         | -6          | 0b10100_01010_10100_01010_00000
  down              | -5          | 0b11111_11111_11111_11111_00000
  down_right        | -4          | 0b00101_01010_00101_01010_00000
  left              | -1          | 0b11110_11110_11110_11110_11110
  right             | 1           | 0b01111_01111_01111_01111_01111
  up_left           | 4           | 0b00000_01010_10100_01010_10100
  up                | 5           | 0b00000_11111_11111_11111_11111
  up_right          | 6           | 0b00000_01010_00101_01010_00101
}

pub inline fn only(point: Point) -> Points { u32(1) << point }

pub inline fn has(points: Points, point: Point) -> Bool { (points >> point) & 1 == 1 }

// Goes through a set of points from the lowest to the highest. `left` has those still to come.
pub data PointsIn { left: Points } where left <= all_points

pub inline fn points_in(points: Points) -> PointsIn {
  require points <= all_points

  PointsIn { left: points }
}

pub PointsIn is Iterator {
  inline fn next(edit self) -> Point? {
    claim (result is none) == (old @left == 0)
    claim if result is none { @left == 0 }
    claim if result is some(point) {
      point == (old @left).trailing_zeros()
        and has(old @left, point)
        and @left == (old @left) & ~only(point)
    }

    claim if result is some(point) {
      every other in 0..25 {
        has(@left, other) == (has(old @left, other) and other != point)
      }
    }

    claim if result is some(point) {
      every other in 0..25 {
        if has(@left, other) { point < other }
      }
    }

    if @left == 0 { return none }
    point = @left.trailing_zeros()
    @left &= @left - 1
    point
  }
}

// Returns the points from which one step in this direction lands on one of `targets`.
pub inline fn Direction.leading_to(self, targets: Points) -> Points {
  @starts & if @offset < 0 { targets <<% -@offset } else { targets >> @offset }
}
