// The tests of the command line, and the helpers of those in commands/, which has a file for each
// subject. All of them run the real main on a simulated machine.
import crc
import file_details
import server/scenarios {
  CommandResult, HostProcess, becomes_true, check_all_or_nothing, main_host, power_loss, read_file,
  read_file_bytes, remove_file, run_command, set_disk_fault, start_command, write_file,
}
import system { FakeDisk }
import ./verdicts

// A drawn position, which c3-c2 loses in two moves.
pub const trap = "...../...../..G../G..../GFG.G:geese"

pub fn with_tool(scene: fn()) { scenarios.run(main, autostart: false, scene) }

pub const solved = CommandResult {
  stdout: "Solved 9,502,550 positions, and saved them in 2,375,650 bytes.\n",
}

pub fn with_table(scene: fn()) {
  with_tool(() => {
    expect run_command("solve") == solved
    scene()
  })
}

pub fn printed(lines: Str) -> CommandResult { CommandResult { stdout: "{lines}\n" } }

pub fn refusal(exit_code: Int, message: Str) -> CommandResult {
  CommandResult { exit_code, stderr: "foxgeese: {message}\n" }
}

test "the short way to read a judge command agrees with the full parser" with scenarios {
  with_table(() => {
    for text in ["GGGGG/..G../...../...../..F..:fox", "GG/F", "/", "é/", "137211", "-1", "-t/"] {
      expect run_command("judge {text}") == run_command("--table foxgeese.table judge {text}")
    }
  })
}

test "a bad position or address is refused" with scenarios {
  with_tool(() => {
    for number in ["9502550", "-1", "99999999999999999999"] {
      expect run_command("judge {number}") == refusal(2, "an address is from 0 to 9502549")
    }

    expect run_command("judge GGGGG/...../...../...../.....:fox")
      == refusal(2, "there has to be exactly one fox")
  })
}

test "a table that's missing or cut short is refused" with scenarios {
  remedy = "Run `foxgeese solve` to make a new table."
  with_tool(() => {
    expect run_command("judge 0")
      == refusal(1, "\"foxgeese.table\": no such file or folder. {remedy}")
    write_file("short", "FOXGEES1")
    expect run_command("judge 0 --table short") == refusal(
      1,
      "it's the wrong size for a table. Run `foxgeese solve --table short` to make a new table.",
    )
    for options in ["", "--table short", "--table ."] {
      expect run_command("review - {options}") == run_command("judge 0 {options}")
    }
  })
}

test "check says just what it has tested" with scenarios {
  with_table(() => {
    expect run_command("check").stdout.lines()[0] == "All 9,502,550 verdicts are right."
    expect run_command("--help").stdout.contains("test every saved verdict against the rules")
  })
}

test "no command believes a table that's damaged far from what it needs" with scenarios {
  with_table(() => {
    var bytes = read_file_bytes("foxgeese.table") else panic("the table was saved")
    bytes[1_000_000] ^= 1
    write_file("foxgeese.table", bytes)
    for command in ["judge 0", "check", "play --from 137211", "review -"] {
      expect run_command(command)
        == refusal(1, "the table is damaged. Run `foxgeese solve` to make a new table.")
    }
  })
}

type Code = u8 where 1 <= it <= 3

// Changes the saved verdict at this address, and gives the file the checksum of its new bytes.
fn forge(at: Address, code: Code) {
  var bytes = read_file_bytes("foxgeese.table") else panic("the table was saved")
  edit byte = bytes[table_file.packed_at + at / 4]
  byte ^= (verdicts.code_in(byte, at) ^ code) << (2 * (at % 4))
  bytes.store_le32(table_file.checksum_at, crc.crc32(0, bytes[..table_file.checksum_at]))
  write_file("foxgeese.table", bytes)
}

const wrong_table =
  refusal(1, "the table has wrong verdicts. Run `foxgeese solve` to make a new table.")

test "a wrong verdict under a new checksum doesn't make the oracle gloat and lose" with scenarios {
  with_table(() => {
    // Here a4-a3 traps the fox, but the table is made to say that the fox wins.
    from = "...../G..../..G../GG.../FGG..:geese"
    forge(address.address_of(notation.parse_position(from)), 0b01)
    expect run_command("play --from {from} --seed 1", input: "a4-a3\n") == wrong_table
  })
}

test "no command believes a table with any wrong verdict under a new checksum" (
  at: Address,
  code: Code,
) with scenarios {
  set_time_limit(120s)
  if solver.solve().code_at(at) == code { return }
  with_table(() => {
    forge(at, code)
    for command in ["judge {at}", "judge 137211", "play --from {at}", "play --as fox", "review -"] {
      expect run_command(command) == wrong_table
    }

    expect run_command("check") == refusal(
      1,
      "the verdict at address {at} is wrong. Run `foxgeese solve` to make a new table.",
    )
  })
}

fn not_replaced(name: Str) -> CommandResult {
  refusal(1, "\"{name}\": it isn't a table. Remove it, or choose another name with --table.")
}

test "solve leaves a game's record alone, and mends a table that's cut short" with scenarios {
  with_tool(() => {
    monday = "# Monday\n...../.G.../...../GG.../GFGG.:geese\nb4-a3\nb1xb3\n"
    write_file("monday.txt", monday)
    result = run_command("solve --table monday.txt")
    expect read_file_bytes("monday.txt") == copy monday.bytes
    expect result == not_replaced("monday.txt")

    write_file("cut.table", "FOXGEES1UUUU")
    expect run_command("solve --table cut.table") == solved
    expect run_command("check --table cut.table") == printed("""
      All 9,502,550 verdicts are right.
        the fox wins   2,648,203
        the geese win  2,436,032
        drawn          4,418,315
      """)
  })
}

// A file that begins more or less as a table does.
data Lookalike { shared_bytes: SharedBytes, rest: List<u8> }
type SharedBytes = Int where 0 <= it <= 8

fn Lookalike.bytes(self) -> List<u8> { concat(["FOXGEES1"[..@shared_bytes], @rest]) }

fn is_expendable(bytes: [u8]) -> Bool { bytes.is_empty() or bytes.starts_with("FOXGEES") }

// How a command comes to the table's file.
data Route { is_named: Bool, links: Links }
type Links = Int where 0 <= it <= 2

fn Route.name(self) -> Str {
  if @is_named { "mine" } else { "foxgeese.table" }
}

fn Route.option(self) -> Str {
  if @is_named { " --table mine" } else { "" }
}

// Makes the links, and returns the name that they lead to.
fn Route.lay(self) -> Text {
  var end: Path = if @is_named { "mine" } else { "foxgeese.table" }
  for _ in 0..@links {
    next: Path = "{end}.target"
    main_host().run_function(() => file_details.make_symlink(next, end))
    end = next
  }

  end.display()
}

test "solve replaces a file just if it's empty or was a table, however it's reached" (
  file: Lookalike,
  route: Route,
) with scenarios {
  set_time_limit(120s)
  with_tool(() => {
    path = route.lay()
    write_file(path, file.bytes())
    result = run_command("solve{route.option()}")
    if is_expendable(file.bytes()) {
      expect result == solved and read_file_bytes(path)?.size == table_file.file_size
    } else {
      expect result == not_replaced(route.name()) and read_file_bytes(path) == file.bytes()
    }
  })
}

test "solve leaves alone a file that appears while it works, or that it can't read"
    with Fs, Disk, FileInfo, FileControl = FakeDisk.new() {
  expect save("game", _ => io.save("game", "c4-c3")) fails Stop { exit_code: 1, .. }
  expect io.read_text("game") == "c4-c3"

  io.save("game", "FOXGEES1")
  Disk.read_at_yielding.answer_next(:failed(:other))
  expect save("game", _ => {}) fails Stop { exit_code: 1, .. }
  expect io.read_text("game") == "FOXGEES1"
}

test "the advice for a table that's cut short, or too long, names that table" with scenarios {
  with_table(() => {
    remedy = "Run `foxgeese solve --table cut.table` to make a new table."
    write_file("cut.table", "FOXGEES1UUUU")
    expect run_command("judge 5 --table cut.table")
      == refusal(1, "it's the wrong size for a table. {remedy}")

    table = read_file_bytes("foxgeese.table") else panic("the table was saved")
    write_file("cut.table", table + [0])
    expect run_command("judge 5 --table cut.table")
      == refusal(1, "\"cut.table\": it's too large. {remedy}")
  })
}

test "a file that solve would refuse gets no advice to solve" with scenarios {
  with_tool(() => {
    write_file("foxgeese.table", each("\0", "FOXGEE", "c4-c3\n"))
    expect run_command("judge 5") == refusal(1, "it isn't a table from this version of the program")
  })
}

table Reader | command: Str {
  judge      | "judge 5"
  play       | "play"
  review     | "review -"
  check      | "check"
}

type Damage = missing | short(Lookalike) | padded(Lookalike, is_too_long: Bool)

test "solving is advised just where it would mend the table, and then it does" (
  damage: Damage,
  route: Route,
  reader: Reader,
) with scenarios {
  set_time_limit(120s)
  with_tool(() => {
    path = route.lay()
    var is_mendable = true
    if damage is :short(file) | :padded(file, _) {
      var bytes = file.bytes()
      if damage is :padded(_, is_too_long) {
        bytes.grow_to(table_file.file_size + if is_too_long { 1 } else { 0 }, 'U')
      }

      write_file(path, bytes)
      is_mendable = is_expendable(bytes)
    }

    command = "{reader.command}{route.option()}"
    result = run_command(command)
    expect result.exit_code == 1 and result.stdout == "" and result.stderr.lines().size == 1
    if is_mendable {
      expect result.stderr.split('`').get(1) == "foxgeese solve{route.option()}"
      expect run_command("solve{route.option()}") == solved
      expect run_command(command).exit_code == 0
    } else {
      expect not result.stderr.contains("solve")
    }
  })
}

// This stands in for the solve command, so that each of the many runs needn't solve the game.
fn save_blank_table() -> u8 {
  blank = List.filled(verdicts.packed_size, u8(0))
  _ = save("foxgeese.table", add => for piece in blank.chunks(16_384) { add(piece) }) catch stop {
    return stop.exit_code
  }

  0
}

test "whatever fails while a table is saved, the file is the old one or the new one"
    with scenarios {
  set_time_limit(120s)
  scenarios.run(save_blank_table, autostart: false, files: [("foxgeese.table", "FOXGEES0")], () => {
    check_all_or_nothing("")
  })
}
