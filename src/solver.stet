// Fills the table backwards from the finished games.
//
// Every move leads to a lower row (see address.stet), so one pass from the first row to the last
// finds each successor already solved. A row is solved for all of the fox's points at once, with
// one bit for each.
import ./address
import ./board { Direction, Flock, Points, all_points, each_point, max_geese, only }
import ./rules { geese_to_draw }
import ./verdicts { Row, Table }

const fox_has_won = Row { fox_holds: all_points, geese_hold: 0 }

pub fn solve() -> Table {
  var table = Table.unsolved()
  for size in 0..=max_geese {
    is_over = size < geese_to_draw
    for rank in 0..address.flock_count(size) {
      geese = address.flock_at(size, rank)
      table.fill_row(geese, :geese, if is_over { fox_has_won } else { geese_to_move(table, geese) })
      table.fill_row(geese, :fox, if is_over { fox_has_won } else { fox_to_move(table, geese) })
    }
  }

  table
}

// The geese hold if they do after some move, and the fox if it does after every move.
fn geese_to_move(table: Table, geese: Flock) -> Row {
  var row = Row { fox_holds: all_points, geese_hold: 0 }, stuck = all_points
  for direction in [Direction.down_left, Direction.down, Direction.down_right] {
    each_point(geese & direction.leading_to(~geese), goose => {
      // The move can be made unless the fox is in the way.
      target = only(goose + direction.offset)
      next = table.row((geese & ~only(goose)) | target, :fox)
      row.geese_hold |= next.geese_hold
      row.fox_holds &= next.fox_holds | target
      stuck &= target
    })
  }

  // Where they have no move, the game ends and the flock is counted.
  row.geese_hold |= stuck
  if geese.count_ones() > geese_to_draw { row.fox_holds &= ~stuck }
  row
}

// The fox holds if it does after some move, and the geese if they do after every move. So a fox
// that has no move has lost.
fn fox_to_move(table: Table, geese: Flock) -> Row {
  free = all_points & ~geese
  stepped = table.row(geese, :geese)
  var fox_holds = steps_onto(stepped.fox_holds), fox_wins = steps_onto(free & ~stepped.geese_hold)
  each_point(geese, goose => {
    jumped = table.row(geese & ~only(goose), :geese)
    fox_holds |= jumps_onto(free & jumped.fox_holds, only(goose))
    fox_wins |= jumps_onto(free & ~jumped.geese_hold, only(goose))
  })

  Row { fox_holds, geese_hold: ~fox_wins }
}

// Returns the points that are one step from any of the targets.
inline fn steps_onto(targets: Points) -> Points {
  var starts: Points = 0
  for direction in Direction.all { starts |= direction.leading_to(targets) }
  starts
}

// Returns the points from which a jump over the goose lands on any of the targets.
inline fn jumps_onto(targets: Points, goose: Points) -> Points {
  var starts: Points = 0
  for direction in Direction.all {
    starts |= direction.leading_to(goose & direction.leading_to(targets))
  }

  starts
}
