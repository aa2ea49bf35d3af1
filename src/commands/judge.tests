// Judging a position.
import server/scenarios { run_command }
import ../main { board_of, printed, with_table }

test "judge gives a verdict for the position and each move, best first" with scenarios {
  with_table(() => {
    result = run_command("judge ...../...../..G../.F.../GG..G:geese")
    expect result.exit_code == 0
    expect result.stdout.lines()[11..] == [
      "position  ...../...../..G../.F.../GG..G:geese",
      "address   137211",
      "verdict   a draw, with best play",
      "",
      "Moves for the geese:",
      "  c3-d2  a draw",
      "  c3-c2  the fox wins",
    ]
  })
}

test "judge takes an address, and says when a game is over" with scenarios {
  with_table(() => {
    expect run_command("judge 0").stdout.lines()[11..] == [
      "position  ...../...../...../...../F....:geese",
      "address   0",
      "verdict   the fox wins, and the game is over",
    ]
    expect run_command("judge 9502549").stdout.contains("GGGGG/...FG/...../...../.....:fox")
  })
}

test "judge lists the geese's wins, then their draws, and then their losses" with scenarios {
  with_table(() => {
    rows = "F.G.G/.G.../....G/..GG./....."
    expect run_command("judge {rows}:geese") == printed("""
      {board_of(rows)}
      position  {rows}:geese
      address   8972428
      verdict   the geese win, with best play

      Moves for the geese:
        b4-a3  the geese win
        c2-c1  a draw
        d2-d1  a draw
        b4-b3  a draw
        b4-c3  a draw
        d2-c1  the fox wins
        d2-e1  the fox wins
        e3-e2  the fox wins
        c5-c4  the fox wins
        c5-d4  the fox wins
        e5-d4  the fox wins
        e5-e4  the fox wins
      """)
  })
}

test "judge lists no moves for a fox that's trapped" with scenarios {
  with_table(() => {
    rows = "...../...../G.G../GG.../FGG.."
    expect run_command("judge 2818483") == printed("""
      {board_of(rows)}
      position  {rows}:fox
      address   2818483
      verdict   the geese win, and the game is over
      """)
  })
}
