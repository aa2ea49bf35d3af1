// Reads the table's file, all of which has to pass `table_file.Checker` each time that it's opened.
//
// It's read in pieces where it can be, since that's faster than finding memory for it. The whole
// table is held in memory for a review, if it comes through a pipe, and if it has to be solved
// again during a game.
import crc
import io
import ./address { Address }
import ./board { Position }
import ./solver
import ./table_file { Checker, file_size }
import ./verdicts { Excerpt, Table }

// A larger buffer makes fewer calls, but loses more than that to page faults and cache misses.
const buffer_size = 16_384

// Passes each piece of the packed verdicts to `visit`, with the number of bytes before it. They
// mustn't be believed unless this succeeds.
pub fn scan(path: Path, visit: fn([u8], Size)) {
  claim if succeeds { Checker.finish returned _ }

  check_in_pieces(io.open(path), buffer_size, visit, _ => {})
}

// Checks the whole file, and keeps the verdicts of these positions.
pub fn look_up(path: Path, positions: [Position]) -> Table {
  claim if succeeds { result.knows_all(positions) }
  claim if succeeds { scan returned _ }

  var excerpt = Excerpt.of(positions)
  scan(path, (piece, at) => excerpt.take_from(piece, at))
  Table.from_excerpt(excerpt) else panic("a file that passes its test has every verdict")
}

pub fn read_whole(path: Path) -> Table {
  claim if succeeds { result.knows_everything() }
  claim if succeeds {
    any table_file.decode(_) returned table { table == result }
  }

  load(io.open(path))
}

// During a game, the file is read again a page at a time.
const page_size = 4096

// A table that has been checked, and whose verdicts are fetched as a game needs them.
pub type SavedTable {
  file: io.File,
  // The checksum of the bytes before each page, and then of them all.
  checksums: List<u32>,
  // It has at least the verdicts that were last fetched.
  pub readonly table: Table,
}
  claim @table is :excerpt(_) or @table.knows_everything()

pub fn SavedTable.open(path: Path) -> SavedTable {
  claim if succeeds { Checker.finish returned _ }

  file = io.open(path)
  if not can_read_in_place(file) { return SavedTable { table: load(file), checksums: [], file } }

  var checksums: List<u32> = [0]
  check_in_pieces(file, page_size, (_, _) => {}, checksum => checksums.push(checksum))
  SavedTable { file, checksums, table: :excerpt(Excerpt.of([])) }
}

// If the file has been overwritten or can't be read any more, this solves the game again, so that
// an oracle that has gloated still wins.
pub fn SavedTable.fetch(edit self, positions: [Position]) {
  claim @table.knows_all(positions)

  // Any new verdicts are the file's or the solver's.
  claim never uses files except [files.read]
  claim every contents: List<u8> {
    if io.holds(@file.name, contents) {
      @table == old @table
        or is_read_from(@table, contents)
        or any solver.solve() returned solved { @table == solved }
    }
  }

  if @table is :whole(_) or positions.is_empty() { return }
  @table = @read_excerpt(positions) else solver.solve()
}

// Returns none unless each page is as it was when the file was checked.
fn SavedTable.read_excerpt(self, positions: [Position]) -> Table? {
  claim never uses files except [files.read]
  claim every contents: List<u8> {
    if result is some(table) and io.holds(@file.name, contents) { is_read_from(table, contents) }
  }

  claim if result is some(table) { table is :excerpt(_) and table.knows_all(positions) }

  var excerpt = Excerpt.of(positions), buffer = [u8(0); page_size], done = 0
  while excerpt.next_byte(done) is some(wanted) {
    // The verdicts that have been taken so far are the file's.
    invariant every contents: List<u8> {
      if io.holds(@file.name, contents) { is_read_from(:excerpt(excerpt), contents) }
    }

    page = (table_file.packed_at + wanted) / page_size
    start = page * page_size
    end = min(start + page_size, table_file.checksum_at)
    size = @file.read_at(start, edit buffer[..end - start]) catch _ { return none }
    if size < end - start { return none }
    if crc.crc32(@checksums[page], buffer[..size]) != @checksums[page + 1] { return none }

    first = max(start, table_file.packed_at)
    excerpt.take_from(buffer[first - start..size], first - table_file.packed_at)
    done = end - table_file.packed_at
  }

  // A page's checksum can be made to match, though a verdict in it has been wiped.
  Table.from_excerpt(excerpt)
}

// Each verdict that the table has is the one at its address in the file.
pub spec fn is_read_from(table: Table, contents: [u8]) -> Bool {
  every at: Address {
    table.code_at(at) == 0
      or (contents.get(table_file.packed_at + at / 4) is some(byte)
        and table.code_at(at) == verdicts.code_in(byte, at))
  }
}

// Calls `visit` as `scan` does, and after each piece gives `note` the checksum so far.
fn check_in_pieces(file: io.File, piece_size: Int, visit: fn([u8], Size), note: fn(u32)) {
  require piece_size > 0, buffer_size % piece_size == 0
  claim if succeeds { Checker.finish returned _ }

  var checker = Checker.new()
  each_read(file, bytes => {
    for piece in bytes.chunks(piece_size) {
      checker.add(piece, visit)
      note(checker.checksum)
    }
  })

  checker.finish()
}

fn load(file: io.File) -> Table { table_file.decode(read_at_once(file)) }

// Passes the file's bytes to `visit`, in order.
fn each_read(file: io.File, visit: fn([u8])) {
  if not can_read_in_place(file) { return visit(read_at_once(file)) }

  var buffer = [u8(0); buffer_size]
  for at in 0..file_size by buffer_size {
    wanted = min(buffer_size, file_size - at)
    size = file.read_at(at, edit buffer[..wanted])
    visit(buffer[..size])
    if size < wanted { return }
  }
}

// A pipe can only be read once. A file of another size is read as a pipe is, and refused as one is.
fn can_read_in_place(file: io.File) -> Bool {
  stat = file.stat()
  stat.kind is :file and stat.size == file_size
}

// Fails with `too_large` if there's more than a table.
fn read_at_once(file: io.File) -> List<u8> { file.read_all(max_bytes: file_size) }
