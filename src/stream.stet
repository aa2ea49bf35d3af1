// A stream is a pipe, or a descriptor such as /dev/stdout or /dev/fd/3, even one that leads to a
// file. It's added to, and never replaced.
import file_details
import io
import system { Disk }

pub fn is_at(path: Path) -> Bool {
  // A descriptor that isn't open can only be told by its name.
  target = io.stat(path)
    else return ["/dev/fd/", "/proc/self/fd/"].any(folder => path.display().starts_with(folder))
  if target.kind is :pipe { return true }

  // A descriptor looks like a link, but one that a save doesn't follow.
  io.stat_no_follow(path) is some(name) and name.kind is :link and Disk.save_target(path) is :same
}

pub fn send(path: Path, bytes: [u8]) {
  // A descriptor's file is opened anew, so the system wouldn't refuse this.
  if is_only_for_reading(path) { fail io.error(path, :denied) }

  match io.stat(path)?.kind {
    some(:file | :char_device) => file_details.append(path, bytes, mode: 0o666) catch e {
      // Standard output can be written even if it's a file that this user may not open.
      if e.reason is not :denied { fail e }
      io.save_or_print(path, add => add(bytes))
    }

    // By these names, `save_or_print` would end the program without a word if the reader had gone.
    some(:pipe) if path.display() is not "/dev/stdout" | "/dev/fd/1" =>
      io.save_or_print(path, add => add(bytes))
    else => io.save(path, bytes)
  }
}

// The mode of a descriptor's link says how it was opened.
fn is_only_for_reading(path: Path) -> Bool {
  path.display() == "/dev/stdin"
    or (file_details.metadata(path, follow: false) is some(link) and (link.mode & 0o200) == 0)
}
