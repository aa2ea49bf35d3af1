import system { FakeDisk }
import server/scenarios { check_all_or_nothing }
import ./verdicts

// This stands in for the solve command, so that each of the many runs needn't solve the game.
fn save_blank_table() -> u8 {
  blank = List.filled(verdicts.packed_size, u8(0))
  _ = save("foxgeese.table", add => for piece in blank.chunks(16_384) { add(piece) }) catch _ {
    return 1
  }

  0
}

test "a save leaves alone a file that appears while it works, or that it can't read"
    with Fs, Disk, FileInfo, FileControl = FakeDisk.new() {
  expect save("game", _ => io.save("game", "c4-c3")) fails NotReplaced { .. }
  expect io.read_text("game") == "c4-c3"

  io.save("game", "FOXGEES1")
  Disk.read_at_yielding.answer_next(:failed(:other))
  expect save("game", _ => {}) fails NotReplaced { .. }
  expect io.read_text("game") == "FOXGEES1"
}

test "whatever fails while a table is saved, the file is the old one or the new one"
    with scenarios {
  set_time_limit(120s)
  scenarios.run(save_blank_table, autostart: false, files: [("foxgeese.table", "FOXGEES0")], () => {
    check_all_or_nothing("")
  })
}
