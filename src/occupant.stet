// What's at the table's path, which decides whether a new table may take its place.
import io
import ./stream
import ./table_file { family }

pub type Occupant =
  | nothing
  | old_table  // an empty file, or a table of any version, however damaged
  | other_file
  | unreadable_file
  | stream
  | folder_or_device

pub fn at(path: Path) -> Occupant {
  if stream.is_at(path) { return :stream }
  target = io.stat(path) else return :nothing
  if target.kind is not :file { return :folder_or_device }

  var head = [u8(0); family.size]
  size = io.open(path).read_at(0, edit head) catch _ { return :unreadable_file }
  if size == 0 or head[..size] == family.bytes { :old_table } else { :other_file }
}

// Whether `solve` would leave a table there to be read. If that can't be told, it would fail too.
pub fn would_solving_mend(path: Path) -> Bool {
  (at(path) catch _ { return false }) is :nothing | :old_table
}
