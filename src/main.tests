// The tests of the command line, and the helpers of those in commands/, which has a file for each
// subject. All of them run the real main on a simulated machine.
import crc
import file_details
import server/scenarios {
  CommandResult, HostProcess, becomes_true, check_all_or_nothing, main_host, power_loss, read_file,
  read_file_bytes, remove_file, run_command, set_disk_fault, start_command, write_file,
}
import system { FakeDisk }
import ./verdicts

// A drawn position, which c3-c2 loses in two moves.
pub const trap = "...../...../..G../G..../GFG.G:geese"

pub fn with_tool(scene: fn()) { scenarios.run(main, autostart: false, scene) }

pub const solved = CommandResult {
  stdout: "Solved 9,502,550 positions, and saved them in 2,375,650 bytes.\n",
}

pub fn with_table(scene: fn()) {
  with_tool(() => {
    expect run_command("solve") == solved
    scene()
  })
}

pub fn printed(lines: Str) -> CommandResult { CommandResult { stdout: "{lines}\n" } }

pub fn refusal(exit_code: Int, message: Str) -> CommandResult {
  CommandResult { exit_code, stderr: "foxgeese: {message}\n" }
}

test "the short way to read a judge command agrees with the full parser" with scenarios {
  with_table(() => {
    for text in ["GGGGG/..G../...../...../..F..:fox", "GG/F", "/", "é/", "137211", "-1", "-t/"] {
      expect run_command("judge {text}") == run_command("--table foxgeese.table judge {text}")
    }
  })
}

test "a game is recorded, and then reviewed" with scenarios {
  with_table(() => {
    input = "moves\nc3-c4\nC3 C2\nc2c1\n"
    result = run_command("play --from {trap} --seed 1 --record mine.txt", input)
    expect result == run_command("play --from {trap} --seed 1", input)
    expect result == printed("""
      You are the geese.
      Pieces move one step along a line, and geese only move down the board.
      The fox may also jump a goose in a straight line, and eats it.
      The fox wins by eating its way down to three geese, and loses if it can't move.
      When the geese can't move, they win if five or six are left, and draw with four.
      Type a move such as c4-c3, or: moves, help, quit.

        5  . - . - . - . - .
           | \\ | / | \\ | / |
        4  . - . - . - . - .
           | / | \\ | / | \\ |
        3  . - . - G - . - .
           | \\ | / | \\ | / |
        2  G - . - . - . - .
           | / | \\ | / | \\ |
        1  G - F - G - . - G
           a   b   c   d   e

      Move 1> You can play c3-b2, c3-c2 or c3-d2.
      Move 1> That isn't legal. You can play c3-b2, c3-c2 or c3-d2.
      Move 1>{" "}
      Oracle: "Do you hear that? It's the oven, warming up. You cannot escape."
      Move 1, c3-c2, lost the game. c3-b2 would have drawn.

      The oracle plays b1xd1, and eats a goose.
        5  . - . - . - . - .
           | \\ | / | \\ | / |
        4  . - . - . - . - .
           | / | \\ | / | \\ |
        3  . - . - . - . - .
           | \\ | / | \\ | / |
        2  G - . - G - . - .
           | / | \\ | / | \\ |
        1  G - . - . - F - G
           a   b   c   d   e

      Move 2>{" "}
      The oracle plays d1xb1, and eats a goose.
        5  . - . - . - . - .
           | \\ | / | \\ | / |
        4  . - . - . - . - .
           | / | \\ | / | \\ |
        3  . - . - . - . - .
           | \\ | / | \\ | / |
        2  G - . - . - . - .
           | / | \\ | / | \\ |
        1  G - F - . - . - G
           a   b   c   d   e

      Game over: the fox wins. Too few geese are left.
      Oracle: "Delicious. I did tell you."

      Move 1, c3-c2, lost the game. c3-b2 would have drawn.
      To try again: play --as geese --from ...../...../..G../G..../GFG.G:geese
      """)
    expect read_file("mine.txt") == "{trap}\nc3-c2\nb1xd1\nc2-c1\nd1xb1\n"
    expect run_command("review mine.txt") == printed("""
      Start: ...../...../..G../G..../GFG.G:geese, a draw, with best play.
      Geese: Move 1, c3-c2, lost the game. c3-b2 would have drawn.
        The fox wins in 2: b1xd1 c2-c1 d1xb1
        To try again: play --as geese --from ...../...../..G../G..../GFG.G:geese
      End: ...../...../...../G..../GF..G:geese, the fox wins, and the game is over.
      """)
  })
}

test "a record never replaces a file, and isn't made for a game that can't begin" with scenarios {
  with_table(() => {
    write_file("ending.txt", "mine")
    expect run_command("play --record ending.txt", input: "quit\n")
      == refusal(1, "\"ending.txt\": it already exists")
    expect read_file("ending.txt") == "mine"
    expect run_command("play --record no/game") == refusal(1, "\"no/game\": no such file or folder")
    expect run_command("play --record game --from x").exit_code == 2
    expect run_command("play --record game --table none").exit_code == 1
    expect read_file("game") is none
  })
}

fn await_prompt(player: HostProcess, number: Int) {
  expect becomes_true(5s, () => player.stdout().ends_with("Move {number}> "))
}

test "the record is complete at each prompt, and outlasts a kill or a power cut" with scenarios {
  set_time_limit(120s)
  is_power_cut = each(false, true)
  with_table(() => {
    player = start_command("play --from {trap} --seed 1 --record game")
    await_prompt(player, 1)
    expect read_file("game") == "{trap}\n"
    player.type_text("c3-c2\n")
    await_prompt(player, 2)
    if is_power_cut { power_loss() } else { player.signal(:kill) }
    expect read_file("game") == "{trap}\nc3-c2\nb1xd1\n"
    expect run_command("review game").stdout.ends_with("  The fox wins in 1: c2-c1 d1xb1\n")
  })
}

test "of two games that start with the same record, just one is played" with scenarios {
  with_table(() => {
    players = List.filled_by(2, _ => start_command("play --from {trap} --record game"))
    for player in players { player.close_input() }
    expect players.filter_map(player => player.wait_for_exit(5s)).sorted() == [0, 1]
    expect read_file("game") == "{trap}\n"
  })
}

test "a failed write is told of once, and the game goes on without its record" with scenarios {
  with_table(() => {
    player = start_command("play --from {trap} --seed 1 --record game")
    await_prompt(player, 1)
    set_disk_fault(:full)
    player.type_text("c3-c2\n")
    await_prompt(player, 2)
    warning = "foxgeese: \"game\": the disk is full. The rest of the game isn't recorded.\n"
    expect player.stderr() == warning

    set_disk_fault(:ok)
    player.type_text("c2-c1\n")
    expect player.wait_for_exit(5s) == 1 and player.stderr() == warning
    expect player.stdout() == run_command("play --from {trap} --seed 1", "c3-c2\nc2-c1\n").stdout
    expect read_file("game") == "{trap}\n"
  })
}

// Calls `disturb` at this prompt of a recorded game, which then has to go on without its record.
fn expect_record_left_alone(prompt: Int, disturb: fn()) {
  moves = ["c3-c2\n", "c2-c1\n"]
  player = start_command("play --from {trap} --seed 1 --record game")
  for move in moves[..prompt - 1] { player.type_text(move) }
  await_prompt(player, prompt)
  disturb()
  left = read_file_bytes("game")

  for move in moves[prompt - 1..] { player.type_text(move) }
  exit_code = player.wait_for_exit(5s)
  expect read_file_bytes("game") == left
  expect exit_code == 1
  expect player.stderr().lines() is [warning] and warning.starts_with("foxgeese: \"game\": ")
  expect player.stdout() == run_command("play --from {trap} --seed 1", moves.join("")).stdout
}

test "a record that's given a comment, or removed, during its game is left alone" with scenarios {
  set_time_limit(120s)
  change = each("comment first", "comment last", "remove")
  with_table(() => expect_record_left_alone(2, () => match change {
    "comment first" => edit_in_place("game", "# Monday\n{trap}\nc3-c2\nb1xd1\n")
    "comment last" => edit_in_place("game", "{trap}\nc3-c2\nb1xd1\n# unsure\n")
    else => remove_file("game")
  }))
}

// What a person can do to a file.
type Meddling =
  | overwrite(at: u8, byte: u8)
  | splice(at: u8, removed: u8, added: List<u8>)
  | replace(added: List<u8>)
  | replace_with_link
  | move_away
  | remove

test "whatever is done to a record during its game, play leaves it so, and says so once" (
  meddling: Meddling,
  is_before_first_move: Bool,
) with scenarios {
  set_time_limit(120s)
  saved = if is_before_first_move { "{trap}\n" } else { "{trap}\nc3-c2\nb1xd1\n" }
  var edited = copy saved.bytes
  match meddling {
    :overwrite(at, byte) => edited[at % saved.size] = byte
    :splice(at, removed, added) => {
      start = at % (saved.size + 1)
      edited = concat([edited[..start], added, edited[min(start + removed, saved.size)..]])
    }
    else => {}
  }

  if meddling is :overwrite(_, _) | :splice(_, _, _) and edited == saved.bytes { return }
  with_table(() => expect_record_left_alone(if is_before_first_move { 1 } else { 2 }, () => {
    match meddling {
      :overwrite(_, _) | :splice(_, _, _) => edit_in_place("game", edited)
      :replace(added) => main_host().run_function(() => io.save("game", concat([saved, added])))
      :replace_with_link => main_host().run_function(() => {
        io.rename("game", "moved")
        file_details.make_symlink("moved", "game")
      })
      :move_away => main_host().run_function(() => io.rename("game", "moved"))
      :remove => remove_file("game")
    }
  }))
}

fn edit_in_place(path: Path, contents: [u8]) {
  main_host().run_function(() => {
    file = io.open_to_write(path)
    file.write_at(0, contents)
    file.resize(contents.size)
  })
}

test "a bad position or address is refused" with scenarios {
  with_tool(() => {
    for number in ["9502550", "-1", "99999999999999999999"] {
      expect run_command("judge {number}") == refusal(2, "an address is from 0 to 9502549")
    }

    expect run_command("judge GGGGG/...../...../...../.....:fox")
      == refusal(2, "there has to be exactly one fox")
  })
}

test "a table that's missing or cut short is refused" with scenarios {
  remedy = "Run `foxgeese solve` to make a new table."
  with_tool(() => {
    expect run_command("judge 0")
      == refusal(1, "\"foxgeese.table\": no such file or folder. {remedy}")
    write_file("short", "FOXGEES1")
    expect run_command("judge 0 --table short") == refusal(
      1,
      "it's the wrong size for a table. Run `foxgeese solve --table short` to make a new table.",
    )
    for options in ["", "--table short", "--table ."] {
      expect run_command("review - {options}") == run_command("judge 0 {options}")
    }
  })
}

test "check says just what it has tested" with scenarios {
  with_table(() => {
    expect run_command("check").stdout.lines()[0] == "All 9,502,550 verdicts are right."
    expect run_command("--help").stdout.contains("test every saved verdict against the rules")
  })
}

test "no command believes a table that's damaged far from what it needs" with scenarios {
  with_table(() => {
    var bytes = read_file_bytes("foxgeese.table") else panic("the table was saved")
    bytes[1_000_000] ^= 1
    write_file("foxgeese.table", bytes)
    for command in ["judge 0", "check", "play --from 137211", "review -"] {
      expect run_command(command)
        == refusal(1, "the table is damaged. Run `foxgeese solve` to make a new table.")
    }
  })
}

type Code = u8 where 1 <= it <= 3

// Changes the saved verdict at this address, and gives the file the checksum of its new bytes.
fn forge(at: Address, code: Code) {
  var bytes = read_file_bytes("foxgeese.table") else panic("the table was saved")
  edit byte = bytes[table_file.packed_at + at / 4]
  byte ^= (verdicts.code_in(byte, at) ^ code) << (2 * (at % 4))
  bytes.store_le32(table_file.checksum_at, crc.crc32(0, bytes[..table_file.checksum_at]))
  write_file("foxgeese.table", bytes)
}

const wrong_table =
  refusal(1, "the table has wrong verdicts. Run `foxgeese solve` to make a new table.")

test "a wrong verdict under a new checksum doesn't make the oracle gloat and lose" with scenarios {
  with_table(() => {
    // Here a4-a3 traps the fox, but the table is made to say that the fox wins.
    from = "...../G..../..G../GG.../FGG..:geese"
    forge(address.address_of(notation.parse_position(from)), 0b01)
    expect run_command("play --from {from} --seed 1", input: "a4-a3\n") == wrong_table
  })
}

test "no command believes a table with any wrong verdict under a new checksum" (
  at: Address,
  code: Code,
) with scenarios {
  set_time_limit(120s)
  if solver.solve().code_at(at) == code { return }
  with_table(() => {
    forge(at, code)
    for command in ["judge {at}", "judge 137211", "play --from {at}", "play --as fox", "review -"] {
      expect run_command(command) == wrong_table
    }

    expect run_command("check") == refusal(
      1,
      "the verdict at address {at} is wrong. Run `foxgeese solve` to make a new table.",
    )
  })
}

fn not_replaced(name: Str) -> CommandResult {
  refusal(1, "\"{name}\": it isn't a table. Remove it, or choose another name with --table.")
}

test "solve leaves a game's record alone, and mends a table that's cut short" with scenarios {
  with_tool(() => {
    monday = "# Monday\n...../.G.../...../GG.../GFGG.:geese\nb4-a3\nb1xb3\n"
    write_file("monday.txt", monday)
    result = run_command("solve --table monday.txt")
    expect read_file_bytes("monday.txt") == copy monday.bytes
    expect result == not_replaced("monday.txt")

    write_file("cut.table", "FOXGEES1UUUU")
    expect run_command("solve --table cut.table") == solved
    expect run_command("check --table cut.table") == printed("""
      All 9,502,550 verdicts are right.
        the fox wins   2,648,203
        the geese win  2,436,032
        drawn          4,418,315
      """)
  })
}

// A file that begins more or less as a table does.
data Lookalike { shared_bytes: SharedBytes, rest: List<u8> }
type SharedBytes = Int where 0 <= it <= 8

fn Lookalike.bytes(self) -> List<u8> { concat(["FOXGEES1"[..@shared_bytes], @rest]) }

fn is_expendable(bytes: [u8]) -> Bool { bytes.is_empty() or bytes.starts_with("FOXGEES") }

// How a command comes to the table's file.
data Route { is_named: Bool, links: Links }
type Links = Int where 0 <= it <= 2

fn Route.name(self) -> Str {
  if @is_named { "mine" } else { "foxgeese.table" }
}

fn Route.option(self) -> Str {
  if @is_named { " --table mine" } else { "" }
}

// Makes the links, and returns the name that they lead to.
fn Route.lay(self) -> Text {
  var end: Path = if @is_named { "mine" } else { "foxgeese.table" }
  for _ in 0..@links {
    next: Path = "{end}.target"
    main_host().run_function(() => file_details.make_symlink(next, end))
    end = next
  }

  end.display()
}

test "solve replaces a file just if it's empty or was a table, however it's reached" (
  file: Lookalike,
  route: Route,
) with scenarios {
  set_time_limit(120s)
  with_tool(() => {
    path = route.lay()
    write_file(path, file.bytes())
    result = run_command("solve{route.option()}")
    if is_expendable(file.bytes()) {
      expect result == solved and read_file_bytes(path)?.size == table_file.file_size
    } else {
      expect result == not_replaced(route.name()) and read_file_bytes(path) == file.bytes()
    }
  })
}

test "solve leaves alone a file that appears while it works, or that it can't read"
    with Fs, Disk, FileInfo, FileControl = FakeDisk.new() {
  expect save("game", _ => io.save("game", "c4-c3")) fails Stop { exit_code: 1, .. }
  expect io.read_text("game") == "c4-c3"

  io.save("game", "FOXGEES1")
  Disk.read_at_yielding.answer_next(:failed(:other))
  expect save("game", _ => {}) fails Stop { exit_code: 1, .. }
  expect io.read_text("game") == "FOXGEES1"
}

test "the advice for a table that's cut short, or too long, names that table" with scenarios {
  with_table(() => {
    remedy = "Run `foxgeese solve --table cut.table` to make a new table."
    write_file("cut.table", "FOXGEES1UUUU")
    expect run_command("judge 5 --table cut.table")
      == refusal(1, "it's the wrong size for a table. {remedy}")

    table = read_file_bytes("foxgeese.table") else panic("the table was saved")
    write_file("cut.table", table + [0])
    expect run_command("judge 5 --table cut.table")
      == refusal(1, "\"cut.table\": it's too large. {remedy}")
  })
}

test "a file that solve would refuse gets no advice to solve" with scenarios {
  with_tool(() => {
    write_file("foxgeese.table", each("\0", "FOXGEE", "c4-c3\n"))
    expect run_command("judge 5") == refusal(1, "it isn't a table from this version of the program")
  })
}

table Reader | command: Str {
  judge      | "judge 5"
  play       | "play"
  review     | "review -"
  check      | "check"
}

type Damage = missing | short(Lookalike) | padded(Lookalike, is_too_long: Bool)

test "solving is advised just where it would mend the table, and then it does" (
  damage: Damage,
  route: Route,
  reader: Reader,
) with scenarios {
  set_time_limit(120s)
  with_tool(() => {
    path = route.lay()
    var is_mendable = true
    if damage is :short(file) | :padded(file, _) {
      var bytes = file.bytes()
      if damage is :padded(_, is_too_long) {
        bytes.grow_to(table_file.file_size + if is_too_long { 1 } else { 0 }, 'U')
      }

      write_file(path, bytes)
      is_mendable = is_expendable(bytes)
    }

    command = "{reader.command}{route.option()}"
    result = run_command(command)
    expect result.exit_code == 1 and result.stdout == "" and result.stderr.lines().size == 1
    if is_mendable {
      expect result.stderr.split('`').get(1) == "foxgeese solve{route.option()}"
      expect run_command("solve{route.option()}") == solved
      expect run_command(command).exit_code == 0
    } else {
      expect not result.stderr.contains("solve")
    }
  })
}

// This stands in for the solve command, so that each of the many runs needn't solve the game.
fn save_blank_table() -> u8 {
  blank = List.filled(verdicts.packed_size, u8(0))
  _ = save("foxgeese.table", add => for piece in blank.chunks(16_384) { add(piece) }) catch stop {
    return stop.exit_code
  }

  0
}

test "whatever fails while a table is saved, the file is the old one or the new one"
    with scenarios {
  set_time_limit(120s)
  scenarios.run(save_blank_table, autostart: false, files: [("foxgeese.table", "FOXGEES0")], () => {
    check_all_or_nothing("")
  })
}
