// Reads the table's file, and checks all of it every time. Only a review holds it in memory.
import crc
import io
import ./address { Address }
import ./board { Position }
import ./solver
import ./table_file { Checker, file_size }
import ./verdicts { Excerpt, Table }

// A larger buffer makes fewer calls, but loses more than that to page faults and cache misses.
const buffer_size = 16_384

// Passes each piece of the packed verdicts to `visit`, with the number of bytes before it. They
// mustn't be believed unless this succeeds.
pub fn scan(path: Path, visit: fn([u8], Size)) {
  claim if succeeds { Checker.finish returned _ }

  file = io.open(path)
  var checker = Checker.new()
  if is_ordinary(file) {
    each_piece(file, piece => checker.add(piece, visit))
  } else {
    for piece in file.read_all(max_bytes: file_size).chunks(buffer_size) {
      checker.add(piece, visit)
    }
  }

  checker.finish()
}

// Checks the whole file, and keeps the verdicts of these positions.
pub fn look_up(path: Path, positions: [Position]) -> Table {
  claim if succeeds { result.knows_all(positions) }
  claim if succeeds { scan returned _ }

  var excerpt = Excerpt.of(positions)
  scan(path, (piece, at) => excerpt.take_from(piece, at))
  Table.from_excerpt(excerpt) else panic("a file that passes its test has every verdict")
}

pub fn read_whole(path: Path) -> Table {
  claim if succeeds { result.knows_everything() }
  claim if succeeds {
    any table_file.decode(_) returned table { table == result }
  }

  table_file.decode(io.open(path).read_all(max_bytes: file_size))
}

// During a game, the file is read again a page at a time.
const page_size = 4096

// A table that has been checked, and whose verdicts are fetched as a game needs them.
pub type SavedTable {
  file: io.File,
  // The checksum of the bytes before each page, and then of them all.
  checksums: List<u32>,
  // It has at least the verdicts that were last fetched.
  pub readonly table: Table,
}
  claim @table is :excerpt(_) or @table.knows_everything()

pub fn SavedTable.open(path: Path) -> SavedTable {
  claim if succeeds { Checker.finish returned _ or table_file.decode returned _ }

  file = io.open(path)
  if not is_ordinary(file) {
    table = table_file.decode(file.read_all(max_bytes: file_size))
    return SavedTable { file, checksums: [], table }
  }

  var checker = Checker.new(), checksums: List<u32> = [0]
  each_piece(file, piece => {
    for page in piece.chunks(page_size) {
      checker.add(page, (_, _) => {})
      checksums.push(checker.checksum)
    }
  })

  checker.finish()
  SavedTable { file, checksums, table: :excerpt(Excerpt.of([])) }
}

// If the file has been overwritten or can't be read any more, this solves the game again, so that
// an oracle that has gloated still wins.
pub fn SavedTable.fetch(edit self, positions: [Position]) {
  claim @table.knows_all(positions)

  // Any new verdicts are the file's or the solver's.
  claim never uses files except [files.read]
  claim every contents: List<u8> {
    if io.holds(@file.name, contents) {
      @table == old @table
        or is_read_from(@table, contents)
        or any solver.solve() returned solved { @table == solved }
    }
  }

  if @table is :whole(_) or positions.is_empty() { return }
  @table = @read_excerpt(positions) else solver.solve()
}

// Returns none unless each page is as it was when the file was checked.
fn SavedTable.read_excerpt(self, positions: [Position]) -> Table? {
  claim never uses files except [files.read]
  claim every contents: List<u8> {
    if result is some(table) and io.holds(@file.name, contents) { is_read_from(table, contents) }
  }

  claim if result is some(table) { table is :excerpt(_) and table.knows_all(positions) }

  var excerpt = Excerpt.of(positions), buffer = [u8(0); page_size], done = 0
  while excerpt.next_byte(done) is some(wanted) {
    // The verdicts that have been taken so far are the file's.
    invariant every contents: List<u8> {
      if io.holds(@file.name, contents) { is_read_from(:excerpt(excerpt), contents) }
    }

    page = (table_file.packed_at + wanted) / page_size
    start = page * page_size
    end = min(start + page_size, table_file.checksum_at)
    size = @file.read_at(start, edit buffer[..end - start]) catch _ { return none }
    if size < end - start { return none }
    if crc.crc32(@checksums[page], buffer[..size]) != @checksums[page + 1] { return none }

    first = max(start, table_file.packed_at)
    excerpt.take_from(buffer[first - start..size], first - table_file.packed_at)
    done = end - table_file.packed_at
  }

  // A page's checksum can be made to match, though a verdict in it has been wiped.
  Table.from_excerpt(excerpt)
}

// Each verdict that the table has is the one at its address in the file.
pub spec fn is_read_from(table: Table, contents: [u8]) -> Bool {
  every at: Address {
    table.code_at(at) == 0
      or (contents.get(table_file.packed_at + at / 4) is some(byte)
        and table.code_at(at) == verdicts.code_in(byte, at))
  }
}

// Anything else, such as a pipe, is read whole.
fn is_ordinary(file: io.File) -> Bool {
  stat = file.stat()
  stat.kind is :file and stat.size == file_size
}

fn each_piece(file: io.File, visit: fn([u8])) {
  var buffer = [u8(0); buffer_size]
  for at in 0..file_size by buffer_size {
    wanted = min(buffer_size, file_size - at)
    size = file.read_at(at, edit buffer[..wanted])
    visit(buffer[..size])
    if size < wanted { return }
  }
}
