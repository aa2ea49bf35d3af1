import ../src/address { Address }
import ../src/board { Position, has }
import ../src/rules { Verdict }
import ../src/verdicts { Table }

test "a row reads back, whole or an address at a time, and spills into no other" (
  at: Address,
  fox_holds: Points,
  draws: Points,
) {
  Position { geese, turn, .. } = address.position_at(at)
  row = Holders { fox_holds, geese_hold: ~fox_holds | draws }
  var table = Rows.unsolved()
  table.fill_row(geese, turn, row)

  free = all_points & ~geese
  packed = Table.whole(copy table.bytes[..packed_size])
  expect table.row(geese, turn)
    == Holders { fox_holds: row.fox_holds & free, geese_hold: row.geese_hold & free }
  for fox in points_in(free) {
    expected: Verdict = if not has(fox_holds, fox) {
      :geese_win
    } else if has(draws, fox) {
      :draw
    } else {
      :fox_wins
    }

    expect packed.verdict(Position { geese, fox, turn }) == expected
  }

  expect table.bytes[max(at / 4 - 16, 0)..min(at / 4 + 16, table.bytes.size)].sum(
    b => b.count_ones()
  ) == (row.fox_holds & free).count_ones() + (row.geese_hold & free).count_ones()
}

test "a row is read without its neighbors" {
  var table = Rows.unsolved()
  table.fill_row(0b111, :fox, Holders { fox_holds: all_points, geese_hold: all_points })
  expect table.row(0b111, :geese) == Holders { fox_holds: 0, geese_hold: 0 }
  expect table.row(0b1011, :geese) == Holders { fox_holds: 0, geese_hold: 0 }
}
