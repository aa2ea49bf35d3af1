// Keeps a game's record in a file while it's played.
import io
import ./board { Position }
import ./record
import ./rules { Move }

pub type Recorder {
  path: Path,
  file: io.File,
  start: Position,
  saved_bytes: Size = 0,
  pub readonly has_failed: Bool = false,
}

// Fails if anything has this name already.
pub fn Recorder.create(take path: Path, start: Position) -> Recorder {
  Recorder { file: io.create_new(path, replacing: none), path, start }
}

// Takes all of the game's moves so far, and saves what's new. Once it has failed, it does nothing,
// since a record with a gap would be of another game.
pub fn Recorder.update(edit self, moves: [Move]) {
  if @has_failed { return }

  text = record.text(@start, moves)
  if text.size == @saved_bytes { return }
  {
    @file.write_at(@saved_bytes, text.bytes[@saved_bytes..])
    @file.sync()
    if @saved_bytes == 0 { io.sync_parent(@path) }
  } catch e {
    @has_failed = true

    // Half a move would stop the rest from being reviewed. Only the first failure is worth telling.
    @file.resize(@saved_bytes) catch _ {}
    fail e
  }

  @saved_bytes = text.size
}
