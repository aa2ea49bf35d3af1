// The plain version of the solver. It solves a row at a time, in a table that's kept whole.
import ../src/address
import ../src/board { Direction, Flock, Points, Side, all_points, max_geese, only, points_in }
import ../src/rows { spread }
import ../src/rules { geese_to_draw }
import ../src/verdicts { packed_size }

// The spare bytes let any row be read or written as one word.
pub data Rows { bytes: List<u8> }

// A row's verdicts, which are those for one flock and one side to move. Each side has the set of
// the fox's points at which it gets at least a draw.
pub data Holders { fox_holds: Points, geese_hold: Points }

pub fn Rows.unsolved() -> Rows { Rows { bytes: List.filled(packed_size + 8, u8(0)) } }

const fox_has_won = Holders { fox_holds: all_points, geese_hold: 0 }

pub fn solve() -> Rows {
  var table = Rows.unsolved()
  for size in 0..=max_geese {
    is_over = size < geese_to_draw
    for rank in 0..address.flock_count(size) {
      geese = address.flock_at(size, rank)
      table.fill_row(geese, :geese, if is_over { fox_has_won } else { geese_to_move(table, geese) })
      table.fill_row(geese, :fox, if is_over { fox_has_won } else { fox_to_move(table, geese) })
    }
  }

  table
}

// The geese hold if they do after some move, and the fox if it does after every move.
fn geese_to_move(table: Rows, geese: Flock) -> Holders {
  var row = Holders { fox_holds: all_points, geese_hold: 0 }, stuck = all_points
  for direction in [Direction.down_left, Direction.down, Direction.down_right] {
    for goose in points_in(geese & direction.leading_to(~geese)) {
      // The move can be made unless the fox is in the way.
      target = only(goose + direction.offset)
      next = table.row((geese & ~only(goose)) | target, :fox)
      row.geese_hold |= next.geese_hold
      row.fox_holds &= next.fox_holds | target
      stuck &= target
    }
  }

  // Where they have no move, the game ends and the flock is counted.
  row.geese_hold |= stuck
  if geese.count_ones() > geese_to_draw { row.fox_holds &= ~stuck }
  row
}

// The fox holds if it does after some move, and the geese if they do after every move. So a fox
// that has no move has lost.
fn fox_to_move(table: Rows, geese: Flock) -> Holders {
  free = all_points & ~geese
  stepped = table.row(geese, :geese)
  var fox_holds = steps_onto(stepped.fox_holds), fox_wins = steps_onto(free & ~stepped.geese_hold)
  for goose in points_in(geese) {
    jumped = table.row(geese & ~only(goose), :geese)
    fox_holds |= jumps_onto(free & jumped.fox_holds, only(goose))
    fox_wins |= jumps_onto(free & ~jumped.geese_hold, only(goose))
  }

  Holders { fox_holds, geese_hold: ~fox_wins }
}

// Returns the points that are one step from any of the targets.
inline fn steps_onto(targets: Points) -> Points {
  var starts: Points = 0
  for direction in Direction.all { starts |= direction.leading_to(targets) }
  starts
}

// Returns the points from which a jump over the goose lands on any of the targets.
inline fn jumps_onto(targets: Points, goose: Points) -> Points {
  var starts: Points = 0
  for direction in Direction.all {
    starts |= direction.leading_to(goose & direction.leading_to(targets))
  }

  starts
}

// The points that have a goose are in neither set.
pub fn Rows.row(self, geese: Flock, turn: Side) -> Holders {
  start = address.row_start(geese, turn)

  // A row has no room for the geese's points, so open a gap at each.
  var pairs = @bytes.load_le64(start / 4) >> (2 * (start % 4))
  for goose in points_in(geese) {
    below = (u64(1) << (2 * goose)) - 1
    pairs = (pairs & below) | ((pairs & ~below) <<% 2)
  }

  // What's above the last point came from the next row.
  Holders {
    fox_holds: even_bits(pairs) & all_points,
    geese_hold: even_bits(pairs >> 1) & all_points,
  }
}

// Fills in a row that wasn't solved yet. It ignores the points that have a goose.
pub fn Rows.fill_row(edit self, geese: Flock, turn: Side, row: Holders) {
  start = address.row_start(geese, turn)
  var pairs = spread(row.fox_holds & all_points) | (spread(row.geese_hold & all_points) << 1)
  var closed = 0
  for goose in points_in(geese) {
    below = (u64(1) << (2 * (goose - closed))) - 1
    pairs = (pairs & below) | ((pairs >> 2) & ~below)
    closed += 1
  }

  @bytes.store_le64(start / 4, @bytes.load_le64(start / 4) | (pairs << (2 * (start % 4))))
}

// Moves bit 2n to bit n, and drops the odd bits.
inline fn even_bits(pairs: u64) -> u32 {
  claim every n in 0..32 { u64((result >> n) & 1) == (pairs >> (2 * n)) & 1 } by bits

  var bits = pairs & 0x5555_5555_5555_5555
  bits = (bits | (bits >> 1)) & 0x3333_3333_3333_3333
  bits = (bits | (bits >> 2)) & 0x0f0f_0f0f_0f0f_0f0f
  bits = (bits | (bits >> 4)) & 0x00ff_00ff_00ff_00ff
  bits = (bits | (bits >> 8)) & 0x0000_ffff_0000_ffff
  u32.wrap(bits | (bits >> 16))
}
