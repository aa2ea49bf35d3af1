// The tests of the command line, and the helpers of those in commands/, which has a file for each
// subject. All of them run the real main on a simulated machine.
import server/scenarios { CommandResult, run_command }

// A drawn position, which c3-c2 loses in two moves.
pub const trap = "...../...../..G../G..../GFG.G:geese"

pub fn with_tool(scene: fn()) { scenarios.run(main, autostart: false, scene) }

pub const solved = CommandResult {
  stdout: "Solved 9,502,550 positions, and saved them in 2,375,650 bytes.\n",
}

pub fn with_table(scene: fn()) {
  with_tool(() => {
    expect run_command("solve") == solved
    scene()
  })
}

pub fn printed(lines: Str) -> CommandResult { CommandResult { stdout: "{lines}\n" } }

pub fn board_of(rows: Str) -> Text { notation.drawing(notation.parse_position("{rows}:geese")) }

pub fn refusal(exit_code: Int, message: Str) -> CommandResult {
  CommandResult { exit_code, stderr: "foxgeese: {message}\n" }
}

test "the short way to read a judge command agrees with the full parser" with scenarios {
  with_table(() => {
    for text in ["GGGGG/..G../...../...../..F..:fox", "GG/F", "/", "é/", "137211", "-1", "-t/"] {
      expect run_command("judge {text}") == run_command("--table foxgeese.table judge {text}")
    }
  })
}

test "of a repeated option, only the last value is read" with scenarios {
  with_tool(() => {
    expect run_command("solve -t 'my table'") == solved
    result = run_command("judge 2818483 --table none --table 'my table'")
    expect result.exit_code == 0 and result == run_command("judge 2818483 -t 'my table'")
  })
}

test "a bad position or address is refused" with scenarios {
  with_tool(() => {
    for number in ["9502550", "-1", "99999999999999999999"] {
      expect run_command("judge {number}") == refusal(2, "an address is from 0 to 9502549")
    }

    expect run_command("judge GGGGG/...../...../...../.....:fox")
      == refusal(2, "there has to be exactly one fox")
  })
}

test "check says just what it has tested" with scenarios {
  with_table(() => {
    expect run_command("check").stdout.lines()[0] == "All 9,502,550 verdicts are right."
    expect run_command("--help").stdout.contains("test every saved verdict against the rules")
  })
}
