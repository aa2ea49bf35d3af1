// Which files solve replaces. test/saving.py tries it on streams and devices.
import server/scenarios { CommandResult, read_file_bytes, run_command, write_file }
import ../main { printed, refusal, solved, with_tool }
import ../table_file
import ./table_files { Lookalike, Route, is_expendable }

fn not_replaced(name: Str) -> CommandResult {
  refusal(1, "\"{name}\": it isn't a table. Remove it, or choose another name with --table.")
}

test "solve leaves a game's record alone, and mends a table that's cut short" with scenarios {
  with_tool(() => {
    monday = "# Monday\n...../.G.../...../GG.../GFGG.:geese\nb4-a3\nb1xb3\n"
    write_file("monday.txt", monday)
    result = run_command("solve --table monday.txt")
    expect read_file_bytes("monday.txt") == copy monday.bytes
    expect result == not_replaced("monday.txt")

    write_file("cut.table", "FOXGEES1UUUU")
    expect run_command("solve --table cut.table") == solved
    expect run_command("check --table cut.table") == printed("""
      All 9,502,550 verdicts are right.
        the fox wins   2,648,203
        the geese win  2,436,032
        drawn          4,418,315
      """)
  })
}

test "solve replaces a file just if it's empty or was a table, however it's reached" (
  file: Lookalike,
  route: Route,
) with scenarios {
  set_time_limit(120s)
  with_tool(() => {
    path = route.lay()
    write_file(path, file.bytes())
    result = run_command("solve{route.option()}")
    if is_expendable(file.bytes()) {
      expect result == solved and read_file_bytes(path)?.size == table_file.file_size
    } else {
      expect result == not_replaced(route.path().display())
        and read_file_bytes(path) == file.bytes()
    }
  })
}
