// Reviewing a game's record.
import server/scenarios { run_command, write_file }
import ../main { printed, refusal, trap, with_table, with_tool }

test "a review gives both sides' mistakes, and only the last can have lost" with scenarios {
  set_time_limit(120s)
  with_table(() => {
    write_file(
      "game.txt",
      "# From the opening\nc4-c3 c1-c2\nb5-b4 c2xc4  # the first goose goes\nb4-a3 c4-b4\n"
        + "D5-D4\tb4c3\r\na3-a2 c3-d2\n\nd4-e3 d2-e2\ne5-d4 e2-e4\na2-a1 e4xc4",
    )
    expect run_command("review game.txt") == printed("""
      Start: GGGGG/..G../...../...../..F..:geese, a draw, with best play.
      Geese: Move 4, d5-d4, could have lost the game. a3-a2, a3-b2, a5-a4 or c5-d4 would have drawn.
        The fox wins in 11: b4-b5 a3-a2 b5xd5 d4-e3 d5-d4 e3-e2 d4-c3 a5-a4 c3-d2 e2-e1 d2-c3 a4-a3 c3-d3 a2-a1 d3-e3 a3-b2 e3-d3 b2-b1 d3-e3 e5-d4 e3xc5
        To try again: play --as geese --from G.GGG/.F.../G..../...../.....:geese
      Fox: Move 4, b4-c3, threw away the win. b4-b5 would have won.
        Missed a win in 11: b4-b5 a3-a2 b5xd5 d4-e3 d5-d4 e3-e2 d4-c3 a5-a4 c3-d2 e2-e1 d2-c3 a4-a3 c3-d3 a2-a1 d3-e3 a3-b2 e3-d3 b2-b1 d3-e3 e5-d4 e3xc5
        To try again: play --as fox --from G.G.G/.F.G./G..../...../.....:fox
      Geese: Move 7, e5-d4, lost the game. e5-e4 would have drawn.
        The fox wins in 9: e2xe4 d4-c3 e4-e3 a2-a1 e3-d2 c3-b2 d2-c1 b2-b1 c1-b2 a5-b4 b2-c2 b4-a3 c2-b2 a3-a2 b2-c3 c5-b4 c3xa5
        To try again: play --as geese --from G.G.G/...../....G/G...F/.....:geese
      End: G.G../..F../...../...../G....:geese, the fox wins, and the game is over.
      """)
  })
}

test "a review starts from a position, and shows a win that's turned into a loss" with scenarios {
  with_table(() => {
    write_file(
      "ending.txt",
      "...../...../F.G../G.GG./G....:fox a3-b3 c2-c1 b3-b2 d2-e1 b2-b1 c3-c2 b1-b2\n",
    )
    expect run_command("review ending.txt") == printed("""
      Start: ...../...../F.G../G.GG./G....:fox, a draw, with best play.
      Fox: Move 2, b3-b2, could have lost the game. b3xd3 would have drawn.
        The geese win in 2: c3-c2 b2-b1 d2-d1 b1-b2
        To try again: play --as fox --from ...../...../.FG../G..G./G.G..:fox
      Geese: Move 2, d2-e1, threw away the win. c3-c2 would have won.
        Missed a win in 2: c3-c2 b2-b1 d2-d1 b1-b2
        To try again: play --as geese --from ...../...../..G../GF.G./G.G..:geese
      Geese: Move 3, c3-c2, could have lost the game. c3-b2 would have drawn.
        The fox wins in 2: b1xd1 c2-c1 d1xb1
        To try again: play --as geese --from ...../...../..G../G..../GFG.G:geese
      Fox: Move 4, b1-b2, lost the game. b1xd1 would have won.
        Missed a win in 2: b1xd1 c2-c1 d1xb1
        The geese win at once.
        To try again: play --as fox --from ...../...../...../G.G../GFG.G:fox
      End: ...../...../...../GFG../G.G.G:geese, the geese win, and the game is over.
      """)
  })
}

test "the review of an unfinished game ends with its winning line, if it has one" with scenarios {
  with_table(() => {
    expect run_command("review -", input: "F.G.G/.G.../....G/..GG./.....:geese\n") == printed("""
      Start: F.G.G/.G.../....G/..GG./.....:geese, the geese win, with best play.
      No mistakes.
      End: F.G.G/.G.../....G/..GG./.....:geese, the geese win, with best play.
        The geese win in 13: b4-a3 a5-a4 a3-a2 a4-a3 a2-a1 a3-a2 c2-c1 a2-b2 d2-d1 b2-b1 e3-d2 b1-b2 d2-e1 b2-b1 c5-b4 b1-b2 b4-a3 b2-b1 a3-a2 b1-b2 e5-d4 b2-b1 d4-c3 b1-b2 c3-c2 b2-b1
      """)
    expect run_command("review -", input: "") == printed("""
      Start: GGGGG/..G../...../...../..F..:geese, a draw, with best play.
      No mistakes.
      End: GGGGG/..G../...../...../..F..:geese, a draw, with best play.
      """)
    expect run_command("review -", input: "F..../...../...../...../GGGGG:fox\n") == printed("""
      Start: F..../...../...../...../GGGGG:fox, the geese win, with best play.
      No mistakes.
      End: F..../...../...../...../GGGGG:fox, the geese win, with best play.
        The geese win at once, whatever the fox plays.
      """)
    expect run_command("review -", input: "F..../...../...../...../GGGGG:geese") == printed("""
      Start: F..../...../...../...../GGGGG:geese, the geese win, and the game is over.
      No mistakes.
      End: F..../...../...../...../GGGGG:geese, the geese win, and the game is over.
      """)
  })
}

test "a record's lines may end in a bare CR" with scenarios {
  with_table(() => {
    expect run_command("review -", "# game\r{trap}\rc3-c2 # too bold\rb1xd1\r") == printed("""
      Start: ...../...../..G../G..../GFG.G:geese, a draw, with best play.
      Geese: Move 1, c3-c2, lost the game. c3-b2 would have drawn.
        The fox wins in 2: b1xd1 c2-c1 d1xb1
        To try again: play --as geese --from ...../...../..G../G..../GFG.G:geese
      End: ...../...../...../G.G../G..FG:geese, the fox wins, with best play.
        The fox wins in 1: c2-c1 d1xb1
      """)

    result = run_command("review -", "# one\rc4-c3\r\nc1-c2\n\r# five\r\nc3-d3\rnonsense\n")
    expect result.exit_code == 2 and result.stdout == ""
    expect result.stderr.starts_with("foxgeese: line 6: c3-d3 isn't legal.")
  })
}

test "a record that's bad or unreadable is reported before a missing table" with scenarios {
  with_tool(() => {
    write_file("bad.txt", "# A goose goes sideways\nc4-c3 c1-c2\nc3-d3 c2-c3\nnonsense\n")
    expect run_command("review bad.txt") == refusal(
      2,
      "line 3: c3-d3 isn't legal. The geese can play c3-b2, c3-d2, a5-a4, a5-b4, b5-b4, "
        + "c5-b4, c5-c4, c5-d4, d5-d4, e5-d4 or e5-e4.",
    )
    expect run_command("review lost.txt") == refusal(1, "\"lost.txt\": no such file or folder")
  })
}

test "a move after the end of the game is refused" with scenarios {
  with_table(() => {
    write_file("late.txt", "\u{feff}...../G..../..G../GG.../FGG..:geese\na4-a3 # trapped\na1-a2\n")
    expect run_command("review late.txt")
      == refusal(2, "line 3: a1-a2 comes after the game is over")
  })
}
