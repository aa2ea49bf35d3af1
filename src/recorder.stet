// Keeps a game's record in a file while it's played.
import io
import system
import ./history { History }
import ./record

pub type Recorder {
  path: Path,
  // None once it has failed.
  file: io.File?,
  saved: Text = "",
}

// Why the recording has stopped. The reason is `changed` if the record isn't as it was last saved.
pub type Stopped { cause: io.Error }

pub Stopped is Shown {
  fn text(self) -> LogLine {
    reason: LogLine = if @cause.reason is :changed {
      "\"{system.unquoted_line(@cause.path)}\": it has been changed, replaced or removed"
    } else {
      "{@cause}"
    }

    "{reason}. The rest of the game isn't recorded."
  }
}

// Fails if anything has this name already.
pub fn Recorder.create(take path: Path) -> Recorder {
  Recorder { file: io.create_new(path, replacing: none), path }
}

pub fn Recorder.has_failed(self) -> Bool { @file is none }

// Takes the whole game so far, and saves what's new. Once it has failed, it does nothing,
// since a record with a gap would be of another game.
pub fn Recorder.update(edit self, history: History) {
  file = @file.take() else return
  text = record.text(history)
  @write(file, text) catch e {
    // If it were just dropped, the runtime could add a warning of its own.
    file.close() catch _ {}
    fail Stopped { cause: e }
  }

  @file = file
  @saved = text
}

fn Recorder.write(self, file: io.File, text: Str) {
  if not @is_at_path(file) or read_back(file, @saved.size) != @saved.bytes {
    fail file.error(:changed)
  }

  if text == @saved { return }
  {
    file.write_at(@saved.size, text.bytes[@saved.size..])
    file.sync()
    if @saved.is_empty() { io.sync_parent(@path) }
  } catch e {
    // Only the first failure is worth telling.
    @cut_back(file, text) catch _ {}
    fail e
  }
}

// Half a move would stop the rest from being reviewed, so this removes what a failed write of
// `text` has left, unless the person has been at the file meanwhile.
fn Recorder.cut_back(self, file: io.File, text: Str) {
  left = read_back(file, text.size) else return
  if left.size > @saved.size and text.bytes.starts_with(left) { file.resize(@saved.size) }
}

fn Recorder.is_at_path(self, file: io.File) -> Bool {
  io.stat_no_follow(@path) is some(named) and named.is_same_file(file.stat())
}

// Returns none if the file is longer than that.
fn read_back(file: io.File, max_bytes: Size) -> List<u8>? {
  file.read_all(max_bytes) catch io.Error { reason: :too_large, .. } { none }
}
