// How the commands refuse a table that's missing, damaged or wrong, and when they advise solving.
import crc
import server/scenarios { read_file_bytes, run_command, write_file }
import ../../test/forgery { forge }
import ../address { Address }
import ../main { refusal, solved, with_table, with_tool }
import ../notation
import ../table_file
import ./table_files { Lookalike, Route, is_expendable }

const wrong_table =
  refusal(1, "the table has wrong verdicts. Run `foxgeese solve` to make a new table.")

// Changes the saved verdict at this address, and gives the file the checksum of its new bytes.
fn forge_saved_table(at: Address, is_next: Bool) {
  var bytes = read_file_bytes("foxgeese.table") else panic("the table was saved")
  forge(edit bytes[table_file.packed_at..], at, is_next)
  bytes.store_le32(table_file.checksum_at, crc.crc32(0, bytes[..table_file.checksum_at]))
  write_file("foxgeese.table", bytes)
}

table Reader | command: Str {
  judge      | "judge 5"
  play       | "play"
  review     | "review -"
  check      | "check"
}

type Damage = missing | short(Lookalike) | padded(Lookalike, is_too_long: Bool)

test "a table that's missing or cut short is refused" with scenarios {
  remedy = "Run `foxgeese solve` to make a new table."
  with_tool(() => {
    expect run_command("judge 0")
      == refusal(1, "\"foxgeese.table\": no such file or folder. {remedy}")
    write_file("short", "FOXGEES1")
    expect run_command("judge 0 --table short") == refusal(
      1,
      "it's the wrong size for a table. Run `foxgeese solve --table short` to make a new table.",
    )
    for options in ["", "--table short", "--table ."] {
      expect run_command("review - {options}") == run_command("judge 0 {options}")
    }
  })
}

test "no command believes a table that's damaged far from what it needs" with scenarios {
  with_table(() => {
    var bytes = read_file_bytes("foxgeese.table") else panic("the table was saved")
    bytes[1_000_000] ^= 1
    write_file("foxgeese.table", bytes)
    for command in ["judge 0", "check", "play --from 137211", "review -"] {
      expect run_command(command)
        == refusal(1, "the table is damaged. Run `foxgeese solve` to make a new table.")
    }
  })
}

test "a wrong verdict under a new checksum doesn't make the oracle gloat and lose" with scenarios {
  is_next = each(false, true)
  with_table(() => {
    // Here a4-a3 traps the fox, but the table is made to say that it draws, or that the fox wins.
    from = "...../G..../..G../GG.../FGG..:geese"
    forge_saved_table(address.address_of(notation.parse_position(from)), is_next)
    expect run_command("play --from {from} --seed 1", input: "a4-a3\n") == wrong_table
  })
}

test "no command believes a table with any wrong verdict under a new checksum" (
  at: Address,
  is_next: Bool,
) with scenarios {
  set_time_limit(120s)
  with_table(() => {
    forge_saved_table(at, is_next)
    for command in ["judge {at}", "judge 137211", "play --from {at}", "play --as fox", "review -"] {
      expect run_command(command) == wrong_table
    }

    expect run_command("check") == refusal(
      1,
      "the verdict at address {at} is wrong. Run `foxgeese solve` to make a new table.",
    )
  })
}

test "the advice for a table that's cut short, or too long, names that table" with scenarios {
  with_table(() => {
    remedy = "Run `foxgeese solve --table cut.table` to make a new table."
    write_file("cut.table", "FOXGEES1UUUU")
    expect run_command("judge 5 --table cut.table")
      == refusal(1, "it's the wrong size for a table. {remedy}")

    table = read_file_bytes("foxgeese.table") else panic("the table was saved")
    write_file("cut.table", table + [0])
    expect run_command("judge 5 --table cut.table")
      == refusal(1, "\"cut.table\": it's too large. {remedy}")
  })
}

test "the advice for an empty file quotes its name, and mends it" with scenarios {
  with_tool(() => {
    write_file("my table", "")
    expect run_command("judge 5 --table 'my table'") == refusal(
      1,
      "it isn't a table from this version of the program. "
        + "Run `foxgeese solve --table 'my table'` to make a new table.",
    )
    expect run_command("solve --table 'my table'") == solved
    expect run_command("judge 5 --table 'my table'").exit_code == 0
  })
}

test "a file that solve would refuse gets no advice to solve" with scenarios {
  with_tool(() => {
    write_file("foxgeese.table", each("\0", "FOXGEE", "c4-c3\n"))
    expect run_command("judge 5") == refusal(1, "it isn't a table from this version of the program")
  })
}

test "solving is advised just where it would mend the table, and then it does" (
  damage: Damage,
  route: Route,
  reader: Reader,
) with scenarios {
  set_time_limit(120s)
  with_tool(() => {
    path = route.lay()
    var is_mendable = true
    if damage is :short(file) | :padded(file, _) {
      var bytes = file.bytes()
      if damage is :padded(_, is_too_long) {
        bytes.grow_to(table_file.file_size + if is_too_long { 1 } else { 0 }, 'U')
      }

      write_file(path, bytes)
      is_mendable = is_expendable(bytes)
    }

    command = "{reader.command}{route.option()}"
    result = run_command(command)
    expect result.exit_code == 1 and result.stdout == "" and result.stderr.lines().size == 1
    if is_mendable {
      expect result.stderr.split('`').get(1) == "foxgeese solve{route.option()}"
      expect run_command("solve{route.option()}") == solved
      expect run_command(command).exit_code == 0
    } else {
      expect not result.stderr.contains("solve")
    }
  })
}
