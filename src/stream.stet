// A stream is a pipe, or a descriptor such as /dev/stdout or /dev/fd/3, even one that leads to a
// file. It's added to, and never replaced.
import file_details
import io
import system { Disk }

pub fn is_at(path: Path) -> Bool {
  // A descriptor that isn't open can only be told by its name.
  target = io.stat(path)
    else return ["/dev/fd/", "/proc/self/fd/"].any(folder => path.display().starts_with(folder))
  if target.kind is :pipe { return true }

  // A descriptor looks like a link, but one that a save doesn't follow.
  io.stat_no_follow(path) is some(name) and name.kind is :link and Disk.save_target(path) is :same
}

// No one call can write to every kind of stream, so this goes by what the stream leads to.
pub fn send(path: Path, bytes: [u8]) {
  // A descriptor's file is opened anew, so the system wouldn't refuse this.
  if is_only_for_reading(path) { fail io.error(path, :denied) }

  match io.stat(path)?.kind {
    some(:file | :char_device) => append(path, bytes)
    some(:pipe) => write_to_pipe(path, bytes)

    // This reaches a socket that's standard output or error, and gives the reason for the rest.
    else => io.save(path, bytes)
  }
}

// The mode of a descriptor's link says how it was opened, but /dev/stdin is only a link to that.
fn is_only_for_reading(path: Path) -> Bool {
  path.display() == "/dev/stdin"
    or (file_details.metadata(path, follow: false) is some(link) and (link.mode & 0o200) == 0)
}

fn append(path: Path, bytes: [u8]) {
  file_details.append(path, bytes, mode: 0o666) catch io.Error { reason: :denied, .. } {
    // Standard output can be written even if it's a file that this user may not open.
    io.save_or_print(path, add => add(bytes))
  }
}

// `save_or_print` knows standard output by just these names, and prints to it. A print to a pipe
// whose reader has gone ends the program without a word, where a save fails and says so.
const printing_names: List<Text> = ["/dev/stdout", "/dev/fd/1"]

fn write_to_pipe(path: Path, bytes: [u8]) {
  if printing_names.has(path.display()) {
    io.save(path, bytes)
  } else {
    io.save_or_print(path, add => add(bytes))
  }
}
