// Checks a whole table against the rules, as its bytes arrive, without using the solver.
//
// If each finished game has its outcome, and each other position has the verdict of its best move,
// then every verdict is exact, since no game goes on for ever. Every move leads to a lower row, so
// the verdicts that a position needs have arrived by the time that it does.
part proofs/audit

import ./address { Address, FlockSize, flock_count, flock_start, position_count, row_size }
import ./blocks { Block, Link, Links, in_ring, lanes, low_point_count, low_points, ring_size, span }
import ./board { Direction, Point, Points, Position, Side, max_geese, only, point_count, points_in }
import ./rows { Row, pair }
import ./rules { geese_to_draw }
import ./verdicts { slot }

pub data Tally { fox_wins: Int, geese_win: Int, draws: Int }

pub type Flaw = wrong_board(Address) | wrong_verdict(Address)

// Blocks are checked in batches of up to this many flocks, so that the vector loops are long.
const batch_size = 512

type Column = [u64; batch_size + span]

pub type Audit {
  // The next block to check, or none at the end of the table.
  block: Block? = Block.first(0),
  // The bytes that have arrived and are still needed, and how many came before them.
  waiting: List<u8> = [],
  dropped: Size = 0,
  // A ring, for the flocks of this size: the verdicts on the fox's turn. They have both bits on a
  // goose's point, so that a move which the fox blocks is never the geese's choice.
  fox_rows: List<Row> = List.filled(ring_size + span, u64(0)),
  // The mirrored verdicts on the geese's turn, for this size and for the one below it.
  geese_rows: List<u64> = [],
  smaller_rows: List<u64> = [],
  fox_holds: Int = 0,
  geese_hold: Int = 0,
  flaw: Flaw? = none,
}

pub fn Audit.new() -> Audit { Audit {} }

// Takes the next piece of the packed verdicts.
pub fn Audit.add(edit self, piece: [u8]) {
  if @flaw is not none { return }
  (fox_holds, geese_hold) = count_holds(piece)
  @fox_holds += fox_holds
  @geese_hold += geese_hold

  // The spare bytes let any row be read as one word.
  @waiting.extend(piece)
  arrived = @waiting.size
  @waiting.grow_by(8, 0)
  @check_below(4 * (@dropped + arrived)) catch flaw { @flaw = flaw }
  @waiting.truncate(arrived)

  needed = if @block is some(block) { flock_start(block.size, block.start()) / 4 } else { @dropped }
  @waiting.remove_range(0, needed - @dropped)
  @dropped = needed
}

// Counts the verdicts, or fails with the first flaw.
pub fn Audit.finish(self) -> Tally {
  if @flaw is some(flaw) { fail flaw }
  if @block is not none { panic("only a part of the table was audited") }
  draws = @fox_holds + @geese_hold - position_count
  Tally { fox_wins: @fox_holds - draws, geese_win: @geese_hold - draws, draws }
}

// Checks each block that lies wholly below this address.
simd fn Audit.check_below(edit self, end: Int) {
  var batch = Batch {}
  while @block is some(first) {
    size = first.size
    rank = first.start()
    arrived = (end - flock_start(size, rank)) / (2 * row_size(size))
    room = min(arrived, min(batch_size, ring_size - in_ring(rank)))
    if first.count() > room { return }
    if rank == 0 {
      swap(edit @smaller_rows, edit @geese_rows)
      @geese_rows = List.filled(if size < max_geese { flock_count(size) + span } else { 0 }, u64(0))
    }

    rest = batch.list_flocks(first, room)
    batch.check_addresses(size, rank)
    batch.unpack(@waiting, flock_start(size, rank) - 4 * @dropped, size)
    batch.keep(edit @fox_rows[in_ring(rank)..], edit @geese_rows, size, rank)
    batch.apply_rules(first, @fox_rows, @smaller_rows)
    batch.check_verdicts()
    @block = if rest is none and size < max_geese { Block.first(size + 1) } else { rest }
  }
}

type Count = Int where 0 <= it <= batch_size

// Some consecutive flocks, with their verdicts as they were saved, and as the rules have them.
// `taken` has the points that the geese are on.
type Batch {
  count: Count = 0,
  flocks: [Points; batch_size + span] = [0; batch_size + span],
  taken: Column = [0; batch_size + span],
  geese_turn: Column = [0; batch_size + span],
  fox_turn: Column = [0; batch_size + span],
  geese_best: Column = [0; batch_size + span],
  fox_best: Column = [0; batch_size + span],
}

// Takes as many blocks as there's room for, and returns the first that's left.
inline fn Batch.list_flocks(edit self, first: Block, room: Int) -> Block? {
  var next: Block? = first, count = 0
  while next is some(block) and count + block.count() <= room {
    if block.start() != first.start() + count {
      fail Flaw.wrong_board(flock_start(first.size, first.start() + count))
    }

    edit flocks = @flocks[count..count + span]
    low_size = block.low_size()
    for at in 0..block.count() by 16 {
      for k in 0..16 {
        flocks[at + k] = block.high | blocks.low_geese(low_size, at + k)
      }
    }

    count += block.count()
    next = block.next()
  }

  @count = count
  next
}

// Checks that unranking gives each flock back.
inline fn Batch.check_addresses(self, size: FlockSize, rank: Size) {
  claim if succeeds and rank + @count <= flock_count(size) {
    every i in 0..@count { @flocks[i] == address.flock_at(size, rank + i) }
  }

  var found = [u32(0); batch_size]
  for at in 0..@count by 64 {
    invariant if rank + @count <= flock_count(size) {
      every i in 0..min(at, @count) { found[i] == address.flock_at(size, rank + i) }
    }

    var ranks = [u32(0); 64]
    for k in 0..64 { ranks[k] = u32(rank) + u32(at + k) }
    flocks = address.flocks_at(size, ranks)
    for k in 0..64 { found[at + k] = flocks[k] }
  }

  if found[..@count] == @flocks[..@count] { return }
  for i in 0..@count {
    if found[i] != @flocks[i] { fail Flaw.wrong_board(flock_start(size, rank + i)) }
  }
}

// Reads the saved rows, from the address `start` in these bytes.
inline fn Batch.unpack(edit self, bytes: [u8], start: Size, size: FlockSize) {
  claim @count == old @count and @flocks == old @flocks
  claim every i in 0..@count {
    @taken[i] == rows.on(@flocks[i]) and @has_saved_rows(i, bytes, start, size)
  }

  var at = start
  for i in 0..@count {
    invariant at == start + 2 * row_size(size) * i
    invariant every j in 0..i { @is_loaded(j, bytes, start, size) }

    proof load_row(bytes, at)
    proof load_row(bytes, at + row_size(size))
    @geese_turn[i] = bytes.load_le64(at / 4) >> (2 * (at % 4))
    at += row_size(size)
    @fox_turn[i] = bytes.load_le64(at / 4) >> (2 * (at % 4))
    at += row_size(size)
  }

  for i in 0..@count {
    invariant every j in 0..i {
      @taken[j] == rows.on(@flocks[j]) and @has_saved_rows(j, bytes, start, size)
    }

    @taken[i] = rows.on(@flocks[i])
    proof open_up(@geese_turn[i], @taken[i], bytes, start + 2 * row_size(size) * i)
    proof open_up(@fox_turn[i], @taken[i], bytes, start + 2 * row_size(size) * i + row_size(size))
    @geese_turn[i] = with_gaps(@geese_turn[i] ^ rows.wins, @taken[i])
    @fox_turn[i] = with_gaps(@fox_turn[i] ^ rows.wins, @taken[i])
  }
}

spec fn Batch.has_saved_rows(self, i: Int, bytes: [u8], start: Int, size: FlockSize) -> Bool {
  require 0 <= i < batch_size

  at = start + 2 * row_size(size) * i
  not rows.is_flock(@taken[i])
    or (is_unpacked(@geese_turn[i], @taken[i], bytes, at)
      and is_unpacked(@fox_turn[i], @taken[i], bytes, at + row_size(size)))
}

// On each free point, the row has the verdict that's saved at that point's address.
spec fn is_unpacked(row: Row, taken: Row, bytes: [u8], start: Int) -> Bool {
  every fox in 0..25 {
    pair(row, fox)
      == if pair(taken, fox) == 0 { slot(bytes, start + rows.place(taken, fox)) ^ 0b10 } else { 0 }
  }
}

// A saved row has no room for the geese's points, so this opens a gap at each.
inline fn with_gaps(saved: u64, taken: Row) -> Row {
  claim if rows.is_flock(taken) {
    every fox in 0..25 {
      pair(result, fox)
        == if pair(taken, fox) == 0 { pair(saved, rows.place(taken, fox)) } else { 0 }
    }
  }

  var row = saved, rest = taken
  for done in 0..max_geese {
    invariant if rows.is_flock(taken) {
      is_top_of(taken, rest)
        and rest.count_ones() <= 2 * (max_geese - done)
        and has_gaps_at(taken & ~rest, row, saved)
    }

    proof if rows.is_flock(taken) { open_one(saved, taken, row, rest) }
    from_goose = rest | (0 -% rest)
    row = (row & ~from_goose) | ((row <<% 2) & from_goose)
    rest &= from_goose <<% 2
  }

  proof if rows.is_flock(taken) { trim_row(row, taken, rest) }

  // What's above the last point came from the next row.
  row & rows.everywhere & ~taken
}

// Keeps the rows that later flocks will move to.
inline fn Batch.keep(
  self,
  edit fox_rows: [Row],
  edit geese_rows: [u64],
  size: FlockSize,
  rank: Size,
) {
  for i, edit row in fox_rows[..@count] { row = @fox_turn[i] | @taken[i] }
  if size == max_geese { return }
  for i, edit row in geese_rows[rank..rank + @count] { row = rows.mirrored(@geese_turn[i]) }
}

inline fn Batch.apply_rules(edit self, first: Block, fox_rows: [Row], smaller_rows: [u64]) {
  if first.size < geese_to_draw {
    @geese_best.fill(rows.everywhere)
    @fox_best.fill(rows.everywhere)
    return
  }

  var next: Block? = first, at = 0
  while at < @count and next is some(block) {
    best_advances(block, fox_rows, edit @geese_best[at..at + span])
    best_jumps(block, smaller_rows, edit @fox_best[at..at + span])
    at += block.count()
    next = block.next()
  }

  // Where the geese have no move, the game ends and the flock is counted. A fox that has no move
  // gets neither bit, so it has lost.
  denied = if first.size == geese_to_draw { rows.wins } else { rows.everywhere }
  for i in 0..@count {
    @geese_best[i] &= ~(stuck(@taken[i]) & denied)
    @fox_best[i] |= best_steps(@geese_turn[i])
  }
}

inline fn Batch.check_verdicts(self) {
  claim succeeds == every i in 0..@count { @agrees(i) }

  var wrong: Row = 0
  for i in 0..@count {
    invariant (wrong == 0) == every j in 0..i { @agrees(j) }

    wrong |= @wrong_points(i, :geese) | @wrong_points(i, :fox)
  }

  if wrong == 0 { return }
  for i in 0..@count {
    invariant every j in 0..i { @agrees(j) }

    for turn in Side.all {
      if @wrong_points(i, turn) == 0 { continue }
      fox = @wrong_points(i, turn).trailing_zeros() / 2
      fail Flaw.wrong_verdict(address.address_of(Position { geese: @flocks[i], fox, turn }))
    }
  }
}

// On every free point, the flock's saved verdicts are the ones that the rules gave.
spec fn Batch.agrees(self, i: Int) -> Bool {
  require 0 <= i < batch_size

  free = ~@taken[i]
  @geese_turn[i] & free == @geese_best[i] & free and @fox_turn[i] & free == @fox_best[i] & free
}

inline fn Batch.wrong_points(self, i: Int, turn: Side) -> Row {
  ~@taken[i]
    & if turn is :geese { @geese_best[i] ^ @geese_turn[i] } else { @fox_best[i] ^ @fox_turn[i] }
}

const advances = [Direction.down_left, Direction.down, Direction.down_right]

// Gives each of the block's flocks the verdicts of the geese's best move.
inline fn best_advances(block: Block, fox_rows: [Row], edit best: [Row]) {
  require best.size == span

  count = block.count()
  low_size = block.low_size()
  for at in 0..count by lanes {
    for k in 0..lanes { best[at + k] = rows.everywhere }
  }

  // A high goose stays high, or joins the low ones, or a low goose moves.
  for direction in advances {
    for goose in points_in(block.high & direction.leading_to(~block.high & ~low_points)) {
      moved = block.changed(only(goose) | only(goose + direction.offset))
      next = fox_rows[in_ring(moved.start())..][..span]
      for at in 0..count by lanes {
        for k in 0..lanes { best[at + k] &= next[at + k] }
      }
    }
  }

  for direction in advances {
    for goose in points_in(block.high & direction.leading_to(low_points)) {
      next = fox_rows[in_ring(block.changed(only(goose)).start())..][..span]
      for link in blocks.additions(low_size, goose + direction.offset) {
        best[Int(link.before)] &= next[Int(link.after)]
      }
    }
  }

  own = fox_rows[in_ring(block.start())..][..span]
  for link in low_advances[low_size].all() { best[Int(link.before)] &= own[Int(link.after)] }
}

// Every advance by a low goose, for each number of low geese.
const low_advances: [Links<630>; 7] = list_low_advances()

fn list_low_advances() -> [Links<630>; 7] {
  var all = [Links<630>.of([]); 7]
  for low_size, edit list in all {
    var links = List<Link>()
    for direction in advances {
      for goose in points_in(direction.starts & low_points) {
        links.extend(blocks.links(low_size, only(goose), only(goose + direction.offset)))
      }
    }

    list = Links.of(links)
  }

  all
}

// Gives each of the block's flocks the verdicts of the fox's best jump.
inline fn best_jumps(block: Block, smaller_rows: [u64], edit best: [Row]) {
  require best.size == span

  count = block.count()
  for at in 0..count by lanes {
    for k in 0..lanes { best[at + k] = 0 }
  }

  for goose in points_in(block.high) {
    next = smaller_rows[block.smaller(only(goose)).start()..][..span]
    for at in 0..count by lanes {
      for k in 0..lanes { best[at + k] |= jumps_over(goose, next[at + k]) }
    }
  }

  if block.low_size() == 0 { return }
  next = smaller_rows[block.smaller().start()..][..span]
  for goose in 0..low_point_count {
    if jump_starts[goose] == 0 { continue }
    for link in blocks.additions(block.low_size() - 1, goose) {
      best[Int(link.after)] |= jumps_over(goose, next[Int(link.before)])
    }
  }
}

// Gives each point the verdict after a jump over the goose, from the mirrored row that lacks it.
inline fn jumps_over(goose: Point, mirror: u64) -> Row {
  claim rows.has_jumps(result, mirror, goose) by { cases goose }

  rows.beyond(mirror, goose) & jump_starts[goose]
}

// The points from which the fox can jump over each point.
const jump_starts: [Row; point_count] = list_jump_starts()

fn list_jump_starts() -> [Row; point_count] {
  var found = [u64(0); point_count]
  for goose, edit starts in found {
    for direction in Direction.all {
      starts |= rows.on(direction.leading_to(only(goose) & direction.starts))
    }
  }

  found
}

inline fn best_steps(row: Row) -> Row {
  claim if row & ~rows.everywhere == 0 { rows.has_best_steps(result, row) } by bits

  var best: Row = 0
  for direction in Direction.all {
    shift = 2 * direction.offset
    best |= rows.on(direction.starts) & if shift < 0 { row <<% -shift } else { row >> shift }
  }

  best
}

// Returns the points on which the fox leaves these geese no move.
inline fn stuck(taken: Row) -> Row {
  claim if rows.is_flock(taken) { rows.has_stuck_points(result, taken) } by bits

  var targets: Row = 0
  for direction in advances {
    targets |= ((taken & rows.on(direction.starts)) >> (-2 * direction.offset)) & ~taken
  }

  marks = targets & rows.holds
  if marks == 0 { rows.everywhere } else if marks & (marks -% 1) == 0 { targets } else { 0 }
}

// Counts the positions that the fox doesn't lose, and those that the geese don't.
simd fn count_holds(bytes: [u8]) -> (Int, Int) {
  var fox = 0, geese = 0
  words = bytes.size / 8
  for i in 0..words {
    word = bytes.load_le64(8 * i)
    fox += (word & 0x5555_5555_5555_5555).count_ones()
    geese += (word & 0xaaaa_aaaa_aaaa_aaaa).count_ones()
  }

  for byte in bytes[8 * words..] {
    fox += (byte & 0x55).count_ones()
    geese += (byte & 0xaa).count_ones()
  }

  (fox, geese)
}
