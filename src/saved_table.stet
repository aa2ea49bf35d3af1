// Reads the table's file without holding it in memory. All of it is checked every time.
import io
import ./table_file { Checker, file_size }

// A larger buffer makes fewer calls, but loses more than that to page faults and cache misses.
const buffer_size = 16_384

// Passes each piece of the packed verdicts to `visit`, with the number of bytes before it. They
// mustn't be believed unless this succeeds.
pub fn scan(path: Path, visit: fn([u8], Size)) {
  file = io.open(path)
  var checker = Checker.new()
  if is_ordinary(file) {
    each_piece(file, piece => checker.add(piece, visit))
  } else {
    for piece in file.read_all(max_bytes: file_size).chunks(buffer_size) {
      checker.add(piece, visit)
    }
  }

  checker.finish()
}

// Anything else, such as a pipe, is read whole.
fn is_ordinary(file: io.File) -> Bool {
  stat = file.stat()
  stat.kind is :file and stat.size == file_size
}

fn each_piece(file: io.File, visit: fn([u8])) {
  var buffer = [u8(0); buffer_size]
  for at in 0..file_size by buffer_size {
    wanted = min(buffer_size, file_size - at)
    size = file.read_at(at, edit buffer[..wanted])
    visit(buffer[..size])
    if size < wanted { return }
  }
}
