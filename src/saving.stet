// Saves the table, and decides what it may take the place of. saved_table.stet reads it back.
import io
import ./stream
import ./table_file { family }

// What's at the table's path.
type Occupant =
  | nothing
  | old_table  // an empty file, or a table of any version, however damaged
  | other_file
  | unreadable_file
  | stream
  | folder_or_device

// How the table was written.
pub type Method =
  | by_replacing  // the path has its old contents until the new ones are complete
  | directly      // into what's there

// The file at the path may be the person's own, so it has been left alone.
pub data NotReplaced { message: Text }

// Saves the packed verdicts that `fill` passes to its argument.
pub fn save(path: Path, fill: fn(fn([u8]) fails io.Error) fails io.Error) -> Method {
  occupant = occupant_at(path)
  if occupant is :stream {
    stream.send(path, whole_table(fill))
    return :directly
  }

  refuse_other_file(path, occupant)
  io.save_with(path, add => {
    table_file.write(add, fill)

    // The person may have saved something there meanwhile.
    refuse_other_file(path, occupant_at(path))
  }) catch io.Error { reason: :invalid, .. } {
    // Nothing in /dev or /sys can be replaced, whether or not it's a device. The runtime knows
    // which paths lead there, and only writes to them all at once.
    io.save(path, whole_table(fill))
    return :directly
  }

  :by_replacing
}

// Whether a save would leave a table there to be read. If that can't be told, it would fail too.
pub fn would_mend(path: Path) -> Bool {
  (occupant_at(path) catch _ { return false }) is :nothing | :old_table
}

fn occupant_at(path: Path) -> Occupant {
  if stream.is_at(path) { return :stream }
  target = io.stat(path) else return :nothing
  if target.kind is not :file { return :folder_or_device }

  var head = [u8(0); family.size]
  size = io.open(path).read_at(0, edit head) catch _ { return :unreadable_file }
  if size == 0 or head[..size] == family.bytes { :old_table } else { :other_file }
}

fn refuse_other_file(path: Path, occupant: Occupant) {
  reason = match occupant {
    :other_file => "it isn't a table"
    :unreadable_file => "it can't be read, so it may not be a table"
    :nothing | :old_table | :stream | :folder_or_device => return
  }

  remedy = "Remove it, or choose another name with --table."
  fail NotReplaced { message: "\"{path.display()}\": {reason}. {remedy}" }
}

fn whole_table(fill: fn(fn([u8]) fails io.Error) fails io.Error) -> List<u8> {
  var bytes = List<u8>()
  table_file.write(piece => bytes.extend(piece), fill)
  bytes
}
