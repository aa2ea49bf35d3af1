import random
import system { FakeDisk }
import ./address { position_at, position_count }
import ./model { random_position }
import ./notation { move_text }
import ./rules
import ./session

with Fs, Disk, FileInfo, FileControl = FakeDisk.new()

fn save_table() {
  io.save_with("table", add => table_file.write(add, pack => solver.solve_in_pieces(pack)))
}

test "verdicts are fetched from both ends of every page" {
  save_table()
  whole = solver.solve()
  var saved = SavedTable.open("table"), addresses: List<Int> = [0, position_count - 1]
  for page_start in page_size..file_size by page_size {
    at = 4 * (page_start - table_file.packed_at)
    addresses.extend([at - 1, at])
  }

  for some_addresses in addresses.chunks(3) {
    saved.fetch(some_addresses.map(at => position_at(at)))
    expect saved.table is :excerpt(_)
    for at in some_addresses { expect saved.table.verdict_at(at) == whole.verdict_at(at) }
  }
}

test "verdicts are looked up at both ends of every piece" {
  save_table()
  whole = solver.solve()
  var addresses: List<Int> = [0, position_count - 1]
  for piece_start in buffer_size..file_size by buffer_size {
    at = 4 * (piece_start - table_file.packed_at)
    addresses.extend([at - 1, at])
  }

  table = look_up("table", addresses.map(at => position_at(at)))
  for at in addresses { expect table.verdict_at(at) == whole.verdict_at(at) }
}

test "a game with fetched verdicts is the same as one with the whole table" (seed: u32) {
  set_time_limit(120s)
  save_table()
  whole = solver.solve()
  var saved = SavedTable.open("table"), rng = random.new(seed)
  for game in 0..20 {
    person: board.Side = if rng.chance(0.5) { :fox } else { :geese }
    position = if game < 5 { board.opening } else { random_position(edit rng, 3 + rng.below(4)) }
    saved.fetch(session.needs_to_start(position, person))
    var (talk, text) = session.start(saved.table, position, person, seed)
    var (plain_talk, plain_text) = session.start(whole, position, person, seed)
    expect text == plain_text

    // Most of these lines are illegal moves, or aren't moves at all.
    while not talk.is_over {
      from = rng.below(25)
      move = rules.Move { from, to: (from + rng.below(25) - 12).clamp(0, 24) }
      line = if rng.chance(0.01) { "moves" } else { move_text(move) }
      saved.fetch(talk.needs(line))
      expect talk.answer(saved.table, line) == plain_talk.answer(whole, line)
    }
  }

  expect saved.table is :excerpt(_)
}

test "a file that's overwritten, cut short or unreadable after it was checked isn't believed" {
  save_table()
  var saved = SavedTable.open("table")
  at = table_file.packed_at + address.address_of(board.opening) / 4
  match each("overwritten", "cut short", "unreadable") {
    "overwritten" => io.open_to_write("table").write_at(at, [0b01_01_01_01])
    "cut short" => io.open_to_write("table").resize(at)
    else => Disk.read_at_yielding.answer_next(:failed(:denied))
  }

  saved.fetch([board.opening])
  expect saved.table is :whole(_)
  expect saved.table.verdict(board.opening) == :draw
}

test "a verdict that's wiped after the file was checked isn't believed, even if the checksum holds" {
  save_table()
  var saved = SavedTable.open("table"), bytes = io.read("table")
  wiped = address.address_of(board.opening)
  at = table_file.packed_at + wiped / 4

  // A multiple of the CRC's polynomial leaves the checksum as it was. This one's low bits are 11.
  polynomial: u64 = 0x1_db71_0641
  bytes.store_le64(
    at,
    bytes.load_le64(at) ^ ((polynomial ^ (polynomial << 1)) << (2 * (wiped % 4))),
  )
  expect verdicts.code_in(bytes[at], wiped) == 0
  expect crc.crc32(0, bytes[..table_file.checksum_at]) == bytes.load_le32(table_file.checksum_at)
  io.open_to_write("table").write_at(0, bytes)

  saved.fetch([board.opening])
  expect saved.table is :whole(_)
  expect saved.table.verdict(board.opening) == :draw
}
