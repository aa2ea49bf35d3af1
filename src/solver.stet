// Fills the table backwards from the finished games, and hands it over a piece at a time.
//
// Every move leads to a lower row (see address.stet), so one pass from the first row to the last
// finds each successor already solved. A row is solved for all of the fox's points at once (see
// rows.stet), and a block's rows are solved side by side (see blocks.stet).
//
// audit.stet checks this module's work, so the two mustn't share their code for the rules.
import ./address { FlockSize, flock_count }
import ./blocks { Block, Link, Links, in_ring, lanes, low_point_count, low_points, ring_size, span }
import ./board {
  Direction, Point, Points, all_points, max_geese, only, point_count, points_in, width,
}
import ./packer { Packer }
import ./rows { Row }
import ./rules { geese_to_draw }
import ./verdicts { Table }

// Blocks are packed in batches of up to this many flocks, so that the vector loops are long.
const batch_size = 512

// A piece is handed over once it has this many bytes.
const piece_size = 16_384

pub fn solve() -> Table {
  claim result.knows_everything()

  Table.from_packed(packed_verdicts()) else panic("the solver left a gap")
}

pub fn packed_verdicts() -> List<u8> {
  var packed = List<u8>()
  solve_in_pieces(piece => packed.extend(piece))
  packed
}

// Passes the packed verdicts to `add`, in order.
pub fn solve_in_pieces<E>(add: fn([u8]) fails E) {
  var solved = Solved {}, packer = Packer.new()
  for size in 0..=max_geese {
    solved.begin(size)
    var next: Block? = Block.first(size)
    while next is some(block) {
      next = solve_piece(block, edit solved, edit packer)
      packer.flush(add)
    }
  }

  packer.finish(add)
}

// The rows that later flocks will move to, by rank.
type Solved {
  // On the fox's turn, for this size of flock, in a ring. They have both bits on a goose's point,
  // so that a move which the fox blocks is never the geese's choice.
  fox_turn: List<Row> = List.filled(ring_size + span, u64(0)),
  // On the geese's turn, and mirrored, for this size and for the one below it. They have neither
  // bit on a goose's point, so that the fox never lands there.
  geese_turn: List<u64> = [],
  smaller: List<u64> = [],
}

fn Solved.begin(edit self, size: FlockSize) {
  swap(edit @smaller, edit @geese_turn)
  @geese_turn = []
  if size < max_geese { @geese_turn = List.filled(flock_count(size) + span, u64(0)) }
}

// Solves and packs blocks until there's a piece to hand over. Returns the first one that's left.
simd fn solve_piece(first: Block, edit solved: Solved, edit packer: Packer) -> Block? {
  var taken = [u64(0); batch_size + span], geese_turn = [u64(0); batch_size + span]
  var jumps = [u64(0); span], next: Block? = first, rank = first.start()
  while next is not none and packer.byte_count() < piece_size {
    at = in_ring(rank)
    room = min(batch_size, ring_size - at)
    var count = 0
    while next is some(block) and count + block.count() <= room {
      edit block_taken = taken[count..count + span]
      edit best = geese_turn[count..count + span]
      if block.size < geese_to_draw {
        fox_has_won(block, edit block_taken, edit best, edit solved.fox_turn[at + count..])
      } else {
        advance_high_geese(block, solved.fox_turn, edit block_taken, edit best)
        find_jumps(block, solved.smaller, block_taken, edit jumps)
        advance_to_low_points(block, solved.fox_turn, edit best)
        settle(block, jumps, edit best, edit solved.fox_turn[at + count..at + count + span])
      }

      count += block.count()
      next = block.next()
    }

    if first.size < max_geese {
      for i, edit row in solved.geese_turn[rank..rank + count] {
        row = rows.mirrored(geese_turn[i])
      }
    }

    fox_turn = solved.fox_turn[at..at + count]
    packer.add(first.size, edit taken[..count], edit geese_turn[..count], fox_turn)
    rank += count
  }

  next
}

inline fn fox_has_won(
  block: Block,
  edit taken: [Row],
  edit geese_turn: [Row],
  edit fox_turn: [Row],
) {
  for place in 0..block.count() {
    taken[place] = rows.on(block.high | blocks.low_geese(block.low_size(), place))
    geese_turn[place] = rows.everywhere & ~taken[place]
    fox_turn[place] = rows.everywhere
  }
}

// Begins a block's rows for the geese's turn, with the endings and the moves between high points.
// It also fills in the points that are taken.
inline fn advance_high_geese(block: Block, fox_turn: [Row], edit taken: [Row], edit best: [Row]) {
  require taken.size == span, best.size == span

  // One loop over all three directions has fewer branches to mispredict.
  var moves: u64 = 0, starts = [u32(0); 3 * max_geese], move_count = 0
  for d, direction in advances {
    movers = block.high & direction.leading_to(~block.high & ~low_points)
    moves |= u64(movers >> first_high_mover) << (high_mover_count * d)
  }

  while moves != 0 {
    moved = block.changed(high_changes[moves.trailing_zeros()])
    starts[move_count] = u32(in_ring(moved.start()))
    move_count += 1
    moves &= moves - 1
  }

  // Where the geese have no move, the game ends and the flock is counted.
  denied = if block.size == geese_to_draw { rows.wins } else { rows.everywhere }
  high = rows.on(block.high)
  low = low_taken[block.low_size()]
  for at in 0..block.count() by lanes {
    var row = [u64(0); lanes], geese = [u64(0); lanes]
    for k in 0..lanes {
      geese[k] = high | u64(low[at + k])
      row[k] = rows.everywhere & ~geese[k] & ~(stuck(geese[k]) & denied)
    }

    for start in starts[..move_count] {
      next = fox_turn[Int(start) + at..][..lanes]
      for k in 0..lanes { row[k] &= next[k] }
    }

    for k in 0..lanes { taken[at + k] = geese[k] }
    for k in 0..lanes { best[at + k] = row[k] }
  }
}

inline fn advance_to_low_points(block: Block, fox_turn: [Row], edit best: [Row]) {
  require best.size == span

  for goose in points_in(block.high & middle_row) {
    next = fox_turn[in_ring(block.changed(only(goose)).start())..][..span]
    for link in crossings[block.low_size()][goose - low_point_count].all() {
      best[Int(link.before)] &= next[Int(link.after)]
    }
  }
}

// Gives each flock the verdicts of the fox's best jump, and both bits on the points that are taken.
inline fn find_jumps(block: Block, smaller: [u64], taken: [Row], edit best: [Row; span]) {
  require taken.size == span

  count = block.count()
  for at in 0..count by lanes {
    for k in 0..lanes { best[at + k] = taken[at + k] }
  }

  for goose in points_in(block.high & ~corners) {
    next = smaller[block.smaller(only(goose)).start()..][..span]
    for at in 0..count by lanes {
      for k in 0..lanes { best[at + k] |= jumps_over(goose, next[at + k]) }
    }
  }

  if block.low_size() == 0 { return }
  next = smaller[block.smaller().start()..][..span]
  for goose in 0..low_point_count {
    if board.has(corners, goose) { continue }
    for link in blocks.additions(block.low_size() - 1, goose) {
      best[Int(link.after)] |= jumps_over(goose, next[Int(link.before)])
    }
  }
}

// Finishes a block. A low goose's move stays in the block, and leads to a flock with one fewer in
// the second row. So after each round, the flocks that have one more there are right.
inline fn settle(block: Block, jumps: [Row; span], edit geese_turn: [Row], edit fox_turn: [Row]) {
  require geese_turn.size == span, fox_turn.size == span

  for in_second_row in 0..=min(block.low_size(), width) {
    for link in low_advances[block.low_size()][in_second_row].all() {
      geese_turn[Int(link.before)] &= fox_turn[Int(link.after)]
    }

    // A fox that has no move gets neither bit, so it has lost.
    for at in 0..block.count() by lanes {
      for k in 0..lanes {
        fox_turn[at + k] = jumps[at + k] | steps_onto(geese_turn[at + k])
      }
    }
  }
}

// Gives each point the best of the verdicts that are one step away.
inline fn steps_onto(row: Row) -> Row {
  claim if row & ~rows.everywhere == 0 { rows.has_best_steps(result, row) } by bits

  across = sideways(row)
  upright = row | (across & without_diagonals)
  (across | (upright <<% (2 * width)) | (upright >> (2 * width))) & rows.everywhere
}

// Returns the points on which the fox leaves these geese no move.
inline fn stuck(taken: Row) -> Row {
  claim if rows.is_flock(taken) { rows.has_stuck_points(result, taken) } by bits

  targets = ((taken | (sideways(taken) & without_diagonals)) >> (2 * width)) & ~taken
  marks = targets & rows.holds
  if marks == 0 { rows.everywhere } else if marks & (marks -% 1) == 0 { targets } else { 0 }
}

inline fn sideways(row: Row) -> Row {
  ((row <<% 2) & rows.on(Direction.left.starts)) | ((row >> 2) & rows.on(Direction.right.starts))
}

// A diagonal step is a step sideways, onto one of these points, and then one up or down.
const without_diagonals = rows.on(0b01010_10101_01010_10101_01010)

const corners: Points = 0b10001_00000_00000_00000_10001
const middle_row: Points = 0b00000_00000_11111_00000_00000
const advances = [Direction.down_left, Direction.down, Direction.down_right]

// A goose in the top two rows is still high after its move.
const first_high_mover = low_point_count + width
const high_mover_count = 2 * width

// The two points that each of those moves changes, by direction and then by goose.
const high_changes: [Points; 64] = list_high_changes()

fn list_high_changes() -> [Points; 64] {
  var changes = [u32(0); 64]
  for d, direction in advances {
    for mover in points_in(direction.starts >> first_high_mover) {
      goose = first_high_mover + mover
      changes[high_mover_count * d + mover] = only(goose) | only(goose + direction.offset)
    }
  }

  changes
}

// The low geese as a row, by how many they are and then by place.
const low_taken: [[u32; span]; 7] = list_low_taken()

fn list_low_taken() -> [[u32; span]; 7] {
  var all = [[u32(0); span]; 7]
  for low_size, edit places in all {
    for place, edit taken in places { taken = u32(rows.on(blocks.low_geese(low_size, place))) }
  }

  all
}

// The moves of a goose in the middle row, by the number of low geese and then by its column.
const crossings: [[Links<378>; width]; 7] = list_crossings()

fn list_crossings() -> [[Links<378>; width]; 7] {
  var all = [[Links<378>.of([]); width]; 7]
  for low_size in 0..max_geese {
    for goose in points_in(middle_row) {
      all[low_size][goose - low_point_count] = Links.of(advance_links(low_size, only(goose)))
    }
  }

  all
}

// The moves of the low geese, by their number and then by how many are in the second row.
const low_advances: [[Links<378>; width + 1]; 7] = list_low_advances()

fn list_low_advances() -> [[Links<378>; width + 1]; 7] {
  var all = [[Links<378>.of([]); width + 1]; 7]
  for low_size, edit rounds in all {
    links = advance_links(low_size, low_points)
    for in_second_row, edit round in rounds {
      round = Links.of(links.filter(link => {
        (blocks.low_geese(low_size, link.before) >> width).count_ones() == in_second_row
      }))
    }
  }

  all
}

// Lists what becomes of the low geese when a goose on any of these points advances to a low one.
fn advance_links(low_size: FlockSize, movers: Points) -> List<Link> {
  var links = List<Link>()
  for direction in advances {
    for goose in points_in(movers & direction.starts) {
      links.extend(blocks.links(low_size, only(goose) & low_points, only(goose + direction.offset)))
    }
  }

  links
}

// Gives each point the verdict after a jump over the goose, from the mirrored row that lacks it.
inline fn jumps_over(goose: Point, mirror: u64) -> Row {
  claim rows.has_jumps(result, mirror, goose) by { cases goose }

  rows.beyond(mirror, goose) & jump_starts[goose]
}

// The points from which the fox can jump over each point.
const jump_starts: [Row; point_count] = list_jump_starts()

fn list_jump_starts() -> [Row; point_count] {
  var all = [u64(0); point_count]
  for goose, edit starts in all {
    for direction in Direction.all {
      starts |= rows.on(direction.leading_to(only(goose) & direction.leading_to(all_points)))
    }
  }

  all
}
