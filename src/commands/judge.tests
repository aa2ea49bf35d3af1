// Judging a position.
import server/scenarios { run_command }
import ../main { with_table }

test "judge gives a verdict for the position and each move, best first" with scenarios {
  with_table(() => {
    result = run_command("judge ...../...../..G../.F.../GG..G:geese")
    expect result.exit_code == 0
    expect result.stdout.lines()[11..] == [
      "position  ...../...../..G../.F.../GG..G:geese",
      "address   137211",
      "verdict   a draw, with best play",
      "",
      "Moves for the geese:",
      "  c3-d2  a draw",
      "  c3-c2  the fox wins",
    ]
  })
}

test "judge takes an address, and says when a game is over" with scenarios {
  with_table(() => {
    expect run_command("judge 0").stdout.lines()[11..] == [
      "position  ...../...../...../...../F....:geese",
      "address   0",
      "verdict   the fox wins, and the game is over",
    ]
    expect run_command("judge 9502549").stdout.contains("GGGGG/...FG/...../...../.....:fox")
  })
}
