// These tests run the real main on a simulated machine.
import crc
import server/scenarios {
  CommandResult, check_all_or_nothing, read_file_bytes, run_command, write_file,
}
import ./verdicts

fn with_tool(scene: fn()) { scenarios.run(main, autostart: false, scene) }

fn with_table(scene: fn()) {
  with_tool(() => {
    expect run_command("solve") == CommandResult {
      stdout: "Solved 9,502,550 positions, and saved them in 2,375,650 bytes.\n",
    }

    scene()
  })
}

fn refusal(exit_code: Int, message: Str) -> CommandResult {
  CommandResult { exit_code, stderr: "foxgeese: {message}\n" }
}

test "judge gives a verdict for the position and each move, best first" with scenarios {
  with_table(() => {
    result = run_command("judge ...../...../..G../.F.../GG..G:geese")
    expect result.exit_code == 0
    expect result.stdout.lines()[11..] == [
      "position  ...../...../..G../.F.../GG..G:geese",
      "address   137211",
      "verdict   a draw, with best play",
      "",
      "Moves for the geese:",
      "  c3-d2  a draw",
      "  c3-c2  the fox wins",
    ]
  })
}

test "judge takes an address, and says when a game is over" with scenarios {
  with_table(() => {
    expect run_command("judge 0").stdout.lines()[11..] == [
      "position  ...../...../...../...../F....:geese",
      "address   0",
      "verdict   the fox wins, and the game is over",
    ]
    expect run_command("judge 9502549").stdout.contains("GGGGG/...FG/...../...../.....:fox")
  })
}

test "the short way to read a judge command agrees with the full parser" with scenarios {
  with_table(() => {
    for text in ["GGGGG/..G../...../...../..F..:fox", "GG/F", "/", "é/", "137211", "-1", "-t/"] {
      expect run_command("judge {text}") == run_command("--table foxgeese.table judge {text}")
    }
  })
}

test "a game is lost, gloated over and reviewed" with scenarios {
  with_table(() => {
    from = "...../...../..G../.F.../GG..G:geese"
    result = run_command("play --from {from} --seed 1", input: "c3-c2\n")
    expect result.exit_code == 0 and result.stderr == ""
    expect result.stdout.contains("You cannot escape.\"\nMove 1, c3-c2, lost the game.")
    expect result.stdout.contains("The oracle plays b2xd2, and eats a goose.")
    expect result.stdout.ends_with("To try again: play --as geese --from {from}\n")
  })
}

test "the oracle opens against the fox, and the end of input leaves the game" with scenarios {
  with_table(() => {
    result = run_command("play --as fox --seed 7")
    expect result.exit_code == 0 and result.stdout.count("The oracle plays") == 1
    expect result.stdout.ends_with("Move 1> \nYou left the game.\n")
    expect run_command("play --as fox --seed 7") == result
  })
}

test "a bad position or address is refused" with scenarios {
  with_tool(() => {
    for number in ["9502550", "-1", "99999999999999999999"] {
      expect run_command("judge {number}") == refusal(2, "an address is from 0 to 9502549")
    }

    expect run_command("judge GGGGG/...../...../...../.....:fox")
      == refusal(2, "there has to be exactly one fox")
  })
}

test "a table that's missing or cut short is refused" with scenarios {
  advice = "Run `foxgeese solve` to make a new table."
  with_tool(() => {
    expect run_command("judge 0")
      == refusal(1, "\"foxgeese.table\": no such file or folder. {advice}")
    write_file("short", "FOXGEES1")
    expect run_command("judge 0 --table short")
      == refusal(1, "it's the wrong size for a table. {advice}")
  })
}

test "check says just what it has tested" with scenarios {
  with_table(() => {
    expect run_command("check").stdout.lines()[0] == "All 9,502,550 verdicts are right."
    expect run_command("--help").stdout.contains("test every saved verdict against the rules")
  })
}

test "no command believes a table that's damaged far from what it needs" with scenarios {
  with_table(() => {
    var bytes = read_file_bytes("foxgeese.table") else panic("the table was saved")
    bytes[1_000_000] ^= 1
    write_file("foxgeese.table", bytes)
    for command in ["judge 0", "check", "play --from 137211"] {
      expect run_command(command)
        == refusal(1, "the table is damaged. Run `foxgeese solve` to make a new table.")
    }
  })
}

type Code = u8 where 1 <= it <= 3

// Changes the saved verdict at this address, and gives the file the checksum of its new bytes.
fn forge(at: Address, code: Code) {
  var bytes = read_file_bytes("foxgeese.table") else panic("the table was saved")
  edit byte = bytes[table_file.packed_at + at / 4]
  byte ^= (verdicts.code_in(byte, at) ^ code) << (2 * (at % 4))
  bytes.store_le32(table_file.checksum_at, crc.crc32(0, bytes[..table_file.checksum_at]))
  write_file("foxgeese.table", bytes)
}

const wrong_table =
  refusal(1, "the table has wrong verdicts. Run `foxgeese solve` to make a new table.")

test "a wrong verdict under a new checksum doesn't make the oracle gloat and lose" with scenarios {
  with_table(() => {
    // Here a4-a3 traps the fox, but the table is made to say that the fox wins.
    from = "...../G..../..G../GG.../FGG..:geese"
    forge(address.address_of(notation.parse_position(from)), 0b01)
    expect run_command("play --from {from} --seed 1", input: "a4-a3\n") == wrong_table
  })
}

test "no command believes a table with any wrong verdict under a new checksum" (
  at: Address,
  code: Code,
) with scenarios {
  set_time_limit(120s)
  if solver.solve().code_at(at) == code { return }
  with_table(() => {
    forge(at, code)
    for command in ["judge {at}", "judge 137211", "play --from {at}", "play --as fox"] {
      expect run_command(command) == wrong_table
    }

    expect run_command("check") == refusal(
      1,
      "the verdict at address {at} is wrong. Run `foxgeese solve` to make a new table.",
    )
  })
}

// This stands in for the solve command, so that each of the many runs needn't solve the game.
fn save_blank_table() -> u8 {
  blank = List.filled(verdicts.packed_size, u8(0))
  _ = save("foxgeese.table", add => for piece in blank.chunks(16_384) { add(piece) }) catch stop {
    return stop.exit_code
  }

  0
}

test "whatever fails while a table is saved, the file is the old one or the new one"
    with scenarios {
  set_time_limit(120s)
  scenarios.run(save_blank_table, autostart: false, files: [("foxgeese.table", "old")], () => {
    check_all_or_nothing("")
  })
}
